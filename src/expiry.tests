// What happens to a movement once its window has ended.
import keys
import server/scenarios { anonymous, kill, set_peer, start, wait }
import ./sample { arch, day, days, ford }
import ./scene {
  ann_with_owners, answer, finish_jobs, link_in, mail_to, mails_to, move_to, owners_mail, plan,
  reroute, skip, status_of, summary_of, test_keys, with_server,
}

with scenarios
with Keys, keys.KeyChecks = test_keys()

test "a movement that expired while the server was off says so at once, and its answers stay" {
  with_server(() => {
    ann = ann_with_owners()
    _ = plan(ann, [ford, arch], window: days(1, 3))
    expect owners_mail() == (1, 1)
    link = link_in(mail_to("rail", 1))
    _ = answer(link, "Arch=yes")
    move_to(day(2))
    kill()
    move_to(day(6))
    start([])
    expect summary_of(ann) == "expired at 1: Ford waiting, Arch yes"
    expect ann.get("/movements").text_at("items.0.status") == "expired"

    shown = anonymous().get(link)
    expect shown.status() == 200 and shown.contains("is over") and not shown.contains("<form")
    for form in ["Arch=no", "Arch=yes"] {
      receipt = answer(link, form)
      expect receipt.contains("is over") and receipt.contains("not recorded")
    }

    expect reroute(ann, 1, [ford, arch]).status() == 409
    skip(24h)
    expect summary_of(ann) == "expired at 1: Ford waiting, Arch yes"
    expect owners_mail() == (1, 1) and mails_to("ann").is_empty()
  })
}

test "a cleared movement expires as its window ends, and its planner isn't mailed about that" {
  with_server(() => {
    ann = ann_with_owners()
    _ = plan(ann, [ford], window: days(1, 3))
    _ = answer(link_in(mail_to("kent", 1)), "Ford=yes")
    finish_jobs()
    move_to(day(3) - 1s)
    expect status_of(ann) == "cleared"
    move_to(day(3))
    expect status_of(ann) == "expired"
    skip(72h)
    expect owners_mail() == (1, 0) and mails_to("ann").size == 1
  })
}

test "a deadline that passed before the window ended counts, even if the server was off" {
  with_server(() => {
    ann = ann_with_owners()
    _ = plan(ann, [ford], window: days(1, 6))
    _ = mail_to("kent", 1)
    kill()
    move_to(day(7))
    start([])
    wait(5s)
    expect summary_of(ann) == "expired at 1: Ford silence"
    expect owners_mail() == (1, 0) and mails_to("ann").is_empty()
  })
}

test "requests and reports that are still queued at expiry aren't sent" {
  with_server(() => {
    ann = ann_with_owners()
    set_peer("smtp", :down)
    _ = plan(ann, [ford], window: days(1, 3))
    _ = plan(ann, [], window: days(1, 3))
    wait(5s)
    skip(72h)
    set_peer("smtp", :ok)
    expect owners_mail() == (0, 0) and mails_to("ann").is_empty()
  })
}
