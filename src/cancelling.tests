// What happens to a movement once its planner has called it off.
import keys
import tasks
import server/scenarios { anonymous, set_peer, wait }
import ./sample { arch, critical_mill, day, days, ford, weir }
import ./scene {
  add_planner, ann_with_owners, answer, bridges_in, cancel, distinct_mails_to, finish_jobs, link_in,
  mail_to, mails_to, move_to, owners_mail, plan, readdress, reroute, reschedule, shows_dates, skip,
  summary_of, test_keys, with_server,
}

with scenarios
with Keys, keys.KeyChecks = test_keys()

const cancelled: Str = `{"id":1,"version":1,"status":"cancelled"}`

test "each owner gets one notice of a cancelled movement, which then takes no answer, deadline or route" {
  with_server(() => {
    ann = ann_with_owners()
    _ = plan(ann, [critical_mill, ford, arch], window: days(10, 20))
    expect owners_mail() == (1, 1)
    expect cancel(add_planner("bob")).status() == 404
    for _ in 0..2 {
      reply = cancel(ann)
      expect reply.status() == 200 and reply.body == cancelled
      expect owners_mail() == (2, 2)
    }

    (kents, rails) = (mail_to("kent", 2), mail_to("rail", 2))
    expect bridges_in(kents) == ["Mill", "Ford"] and not kents.contains("Arch")
    expect bridges_in(rails) == ["Arch"] and not rails.contains("Mill")
    for notice in [kents, rails] {
      expect notice.header("subject") == "Cancelled: movement 1"
      expect notice.contains("A boiler") and shows_dates(notice.body, days(10, 20))
      expect not notice.contains("/replies/")
    }

    link = link_in(mail_to("kent", 1))
    shown = anonymous().get(link)
    expect shown.contains("has been cancelled") and not shown.contains("<form")
    receipt = answer(link, "Mill=yes")
    expect receipt.contains("has been cancelled") and receipt.contains("not recorded")
    expect reroute(ann, 1, []).status() == 409

    skip(24h * 21)
    for window in [days(30, 35), days(10, 20)] {
      expect reschedule(ann, 1, [critical_mill, ford, arch], window).status() == 409
    }

    expect summary_of(ann) == "cancelled at 1: Mill waiting, Ford waiting, Arch waiting"
    expect ann.get("/movements").text_at("items.0.status") == "cancelled"
    expect owners_mail() == (2, 2) and mails_to("ann").is_empty()
  })
}

test "cancelling an expired movement mails nobody, and it can't then be revived" {
  with_server(() => {
    ann = ann_with_owners()
    _ = plan(ann, [ford], window: days(1, 3))
    expect owners_mail() == (1, 0)
    move_to(day(3))
    expect cancel(ann).body == cancelled
    expect reschedule(ann, 1, [ford], days(10, 20)).status() == 409
    expect owners_mail() == (1, 0) and mails_to("ann").is_empty()
  })
}

test "a correction voids a cancelled movement's yes, and mails nobody" {
  with_server(() => {
    ann = ann_with_owners()
    _ = plan(ann, [ford])
    link = link_in(mail_to("kent", 1))
    _ = answer(link, "Ford=yes")
    _ = owners_mail()
    _ = cancel(ann)
    expect owners_mail() == (2, 0)
    _ = readdress(1, "depot", was_wrong: true)
    expect summary_of(ann) == "cancelled at 1: Ford waiting"
      and anonymous().get(link).status() == 404
    expect owners_mail() == (2, 0) and mails_to("depot").is_empty() and mails_to("ann").size == 1
  })
}

test "a notice outlasts an outage, replaces queued mail, and lists each bridge on the route once" {
  with_server(() => {
    ann = ann_with_owners()
    set_peer("smtp", each(:down, :status(550)))
    _ = plan(ann, [ford, arch], window: days(1, 3))
    _ = reroute(ann, 1, [weir, ford, weir])
    _ = cancel(ann)
    wait(5s)
    skip(each(6m, 96h))
    set_peer("smtp", :ok)
    expect owners_mail() == (1, 0) and bridges_in(mail_to("kent", 1)) == ["Weir", "Ford"]
  })
}

test "whatever fails, cancelling and its retry give an owner one notice" {
  set_time_limit(5m)
  with_server(() => {
    ann = ann_with_owners()
    _ = plan(ann, [ford])
    finish_jobs()
    simulate(() => {
      _ = cancel(ann)
      wait(1s)
    })

    expect cancel(ann).body == cancelled
    finish_jobs()
    expect distinct_mails_to("kent").map(mail => mail.header("subject"))
      == ["Consent requested: movement 1, route version 1", "Cancelled: movement 1"]
  })
}

test "cancelling that races itself, a reply and a new route agrees with what each was told" {
  set_time_limit(5m)
  with_server(() => {
    ann = ann_with_owners()
    _ = plan(ann, [ford])
    link = link_in(mail_to("kent", 1))
    delay = each(0ms, 1ms, 500ms)
    (_, receipt, changed) = simulate(
      only: [],
      () => tasks.all(
        () => {
          wait(delay)
          tasks.map_index(2, _ => cancel(ann))
        },
        () => answer(link, "Ford=no"),
        () => reroute(ann, 1, [ford, arch]),
      ),
    )

    finish_jobs()
    fords = if receipt.contains("not recorded") { "waiting" } else { "no" }
    notices =
      ["kent", "rail"].map(name => mails_to(name).count(mail => mail.contains("has cancelled")))
    if changed.status() == 409 {
      expect summary_of(ann) == "cancelled at 1: Ford {fords}" and notices == [1, 0]
    } else {
      expect summary_of(ann) == "cancelled at 2: Ford {fords}, Arch waiting" and notices == [1, 1]
    }
  })
}
