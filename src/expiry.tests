// What happens to a movement once its window has ended.
import keys
import tasks
import server/scenarios { anonymous, kill, set_peer, start, wait }
import ./sample { arch, day, days, ford, ordinary }
import ./scene {
  ann_with_owners, answer, finish_jobs, link_in, mail_to, mails_to, move_to, owners_mail, plan,
  register_owner, reroute, reschedule, shows_dates, skip, status_of, summary_of, test_keys,
  with_server,
}

with scenarios
with Keys, keys.KeyChecks = test_keys()

test "a movement that expired while the server was off says so at once, and stays as it was until it's revived" {
  with_server(() => {
    ann = ann_with_owners()
    _ = plan(ann, [ford, arch], window: days(1, 3))
    expect owners_mail() == (1, 1)
    link = link_in(mail_to("rail", 1))
    _ = answer(link, "Arch=yes")
    move_to(day(2))
    kill()
    move_to(day(6))
    start([])
    expect summary_of(ann) == "expired at 1: Ford waiting, Arch yes"
    expect ann.get("/movements").text_at("items.0.status") == "expired"

    shown = anonymous().get(link)
    expect shown.status() == 200 and shown.contains("is over") and not shown.contains("<form")
    for form in ["Arch=no", "Arch=yes"] {
      receipt = answer(link, form)
      expect receipt.contains("is over") and receipt.contains("not recorded")
    }

    expect reroute(ann, 1, [ford, arch]).status() == 409
    skip(24h)
    expect summary_of(ann) == "expired at 1: Ford waiting, Arch yes"
    expect owners_mail() == (1, 1) and mails_to("ann").is_empty()

    expect reschedule(ann, 1, [ford, arch], days(1, 3)).status() == 400
    expect reschedule(ann, 1, [ford, arch], days(20, 25)).status() == 200
    expect summary_of(ann) == "waiting at 2: Ford waiting, Arch waiting"
    expect owners_mail() == (2, 2) and mails_to("ann").is_empty()
    expect shows_dates(mail_to("rail", 2).body, days(20, 25))
  })
}

test "a cleared movement expires as its window ends, and its planner isn't mailed about that" {
  with_server(() => {
    ann = ann_with_owners()
    _ = plan(ann, [ford], window: days(1, 3))
    _ = answer(link_in(mail_to("kent", 1)), "Ford=yes")
    finish_jobs()
    move_to(day(3) - 1s)
    expect status_of(ann) == "cleared"
    move_to(day(3))
    expect status_of(ann) == "expired"
    skip(72h)
    expect owners_mail() == (1, 0) and mails_to("ann").size == 1
  })
}

test "a deadline that passed before the window ended counts, even if the server was off" {
  with_server(() => {
    ann = ann_with_owners()
    _ = plan(ann, [ford], window: days(1, 6))
    _ = mail_to("kent", 1)
    kill()
    move_to(day(7))
    start([])
    wait(5s)
    expect summary_of(ann) == "expired at 1: Ford silence"
    expect owners_mail() == (1, 0) and mails_to("ann").is_empty()
  })
}

test "requests and reports that are still queued at expiry aren't sent" {
  with_server(() => {
    ann = ann_with_owners()
    set_peer("smtp", :down)
    _ = plan(ann, [ford], window: days(1, 3))
    _ = plan(ann, [], window: days(1, 3))
    wait(5s)
    skip(72h)
    set_peer("smtp", :ok)
    expect owners_mail() == (0, 0) and mails_to("ann").is_empty()
  })
}

test "a revival voids consents even for dates that they covered, and is reported as a new movement is" {
  with_server(() => {
    ann = ann_with_owners()
    _ = plan(ann, [ford], window: days(1, 20))
    _ = answer(link_in(mail_to("kent", 1)), "Ford=yes")
    finish_jobs()
    _ = reschedule(ann, 1, [ford], days(1, 3))
    finish_jobs()
    move_to(day(3))
    _ = reschedule(ann, 1, [ford], days(10, 12))
    expect summary_of(ann) == "waiting at 3: Ford waiting"
    expect owners_mail() == (2, 0) and mails_to("ann").size == 2

    _ = answer(link_in(mail_to("kent", 2)), "Ford=no")
    finish_jobs()
    move_to(day(12))
    _ = reschedule(ann, 1, [ford], days(20, 22))
    expect owners_mail() == (3, 0)
    skip(121h)
    expect summary_of(ann) == "blocked at 4: Ford no"
    expect mails_to("ann")[2..].map(mail => mail.header("subject"))
      == ["Blocked: movement 1, route version 3", "Blocked: movement 1, route version 4"]
  })
}

test "a request that's queued from before an expiry gives way to the revival's" {
  with_server(() => {
    ann = ann_with_owners()
    set_peer("smtp", :down)
    _ = plan(ann, [ford], window: days(1, 3))
    wait(5s)
    move_to(day(3))
    _ = reschedule(ann, 1, [ford], days(10, 12))
    set_peer("smtp", :ok)
    expect owners_mail() == (1, 0) and shows_dates(mail_to("kent", 1).body, days(10, 12))
  })
}

test "new dates that race the expiry never leave an owner unasked" {
  lead = each(0s, 1s, 2s, 4s)
  with_server(() => {
    ann = ann_with_owners()

    // Asking so many other owners makes the change slow to save.
    others = List.filled_by(20, at => ordinary(register_owner("county{at}"), "Span", 10))
    set_peer("smtp", :status(550))  // The request's next try is then five minutes off.
    _ = plan(ann, [ford], window: days(1, 20))
    _ = reschedule(ann, 1, [ford], days(1, 3))
    wait(5s)
    set_peer("smtp", :ok)
    set_peer("sql", :slow(200ms))
    _ = tasks.all(
      () => reschedule(ann, 1, [ford] + others, days(1, 20)),
      () => {
        wait(lead)
        move_to(day(3))
      },
    )

    set_peer("sql", :ok)
    expect owners_mail() == (1, 0) and ann.get("/movements/1").int_at("version") == 3
    expect ann.get("/movements/1").json_at("route.0.reply_by") != "null"
  })
}
