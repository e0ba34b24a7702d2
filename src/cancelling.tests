// What happens to a movement once its planner has called it off.
import keys
import server/scenarios { anonymous }
import ./sample { arch, day, days, ford, mill }
import ./scene {
  add_planner, ann_with_owners, answer, cancel, link_in, mail_to, mails_to, move_to, owners_mail,
  plan, readdress, reroute, reschedule, skip, summary_of, test_keys, with_server,
}

with scenarios
with Keys, keys.KeyChecks = test_keys()

const cancelled: Str = `{"id":1,"version":1,"status":"cancelled"}`

test "a cancelled movement takes no answer, deadline or route, even after its window" {
  with_server(() => {
    ann = ann_with_owners()
    _ = plan(ann, [mill, ford, arch], window: days(10, 20))
    expect owners_mail() == (1, 1)
    expect cancel(add_planner("bob")).status() == 404
    for _ in 0..2 {
      reply = cancel(ann)
      expect reply.status() == 200 and reply.body == cancelled
    }

    link = link_in(mail_to("kent", 1))
    shown = anonymous().get(link)
    expect shown.contains("has been cancelled") and not shown.contains("<form")
    receipt = answer(link, "Mill=yes")
    expect receipt.contains("has been cancelled") and receipt.contains("not recorded")
    expect reroute(ann, 1, []).status() == 409

    skip(24h * 21)
    for window in [days(30, 35), days(10, 20)] {
      expect reschedule(ann, 1, [mill, ford, arch], window).status() == 409
    }

    expect summary_of(ann) == "cancelled at 1: Mill waiting, Ford waiting, Arch waiting"
    expect ann.get("/movements").text_at("items.0.status") == "cancelled"
    expect mails_to("ann").is_empty()
  })
}

test "cancelling an expired movement mails nobody, and it can't then be revived" {
  with_server(() => {
    ann = ann_with_owners()
    _ = plan(ann, [ford], window: days(1, 3))
    expect owners_mail() == (1, 0)
    move_to(day(3))
    expect cancel(ann).body == cancelled
    expect reschedule(ann, 1, [ford], days(10, 20)).status() == 409
    expect owners_mail() == (1, 0) and mails_to("ann").is_empty()
  })
}

test "a correction voids a cancelled movement's yes, and mails nobody" {
  with_server(() => {
    ann = ann_with_owners()
    _ = plan(ann, [ford])
    link = link_in(mail_to("kent", 1))
    _ = answer(link, "Ford=yes")
    _ = owners_mail()
    _ = cancel(ann)
    before = owners_mail()
    _ = readdress(1, "depot", was_wrong: true)
    expect summary_of(ann) == "cancelled at 1: Ford waiting"
      and anonymous().get(link).status() == 404
    expect owners_mail() == before and mails_to("depot").is_empty() and mails_to("ann").size == 1
  })
}
