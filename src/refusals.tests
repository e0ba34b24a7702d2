// Once a bridge has been refused in a movement, silence no longer consents to it there.
import keys
import server/scenarios { anonymous }
import ./sample { critical, critical_mill, day, days, ford, mill, mill_at, ordinary }
import ./scene {
  ann_with_owners, answer, link_in, mail_to, move_to, owners_mail, plan, readdress, reroute,
  reschedule, skip, summary_of, test_keys, with_server,
}

with scenarios
with Keys, keys.KeyChecks = test_keys()

const needs_yes: Str = "This bridge was refused before, so it needs your yes."

test "a load that was refused waits for a yes, even after a yes to a lighter one" {
  with_server(() => {
    ann = ann_with_owners()
    _ = plan(ann, [mill], window: days(30, 40))
    _ = answer(link_in(mail_to("kent", 1)), "Mill=no")
    _ = reroute(ann, 1, [mill_at(8_000)])
    _ = answer(link_in(mail_to("kent", 2)), "Mill=yes")
    expect summary_of(ann) == "cleared at 2: Mill yes"

    _ = reroute(ann, 1, [mill, ford])
    request = mail_to("kent", 3)
    skip(144h)
    expect summary_of(ann) == "waiting at 3: Mill waiting, Ford silence"
    expect request.contains("- Mill: axle load 12,000 kg. {needs_yes}")
    expect request.contains("- Ford: axle load 12,000 kg. If you don't reply in time, that counts")
    expect anonymous().get(link_in(request)).body.count(needs_yes) == 1
    shown = ann.get("/movements/1")
    expect shown.json_at("route.0.was_refused") == "true"
    expect shown.json_at("route.0.is_critical") == "false"
    expect shown.json_at("route.1.was_refused") == "false"

    _ = answer(link_in(request), "Mill=yes")
    expect summary_of(ann) == "cleared at 3: Mill yes, Ford silence"
    _ = reroute(ann, 1, [mill_at(10_000), ford])
    expect summary_of(ann) == "cleared at 4: Mill yes, Ford silence"
    expect owners_mail() == (3, 0)
  })
}

test "dates that were refused wait for a yes, but only in that movement" {
  with_server(() => {
    ann = ann_with_owners()
    route = [mill]
    _ = plan(ann, route, window: days(30, 40))
    _ = answer(link_in(mail_to("kent", 1)), "Mill=no")
    _ = reschedule(ann, 1, route, days(50, 60))
    _ = answer(link_in(mail_to("kent", 2)), "Mill=yes")
    _ = reschedule(ann, 1, route, days(30, 40))
    _ = mail_to("kent", 3)
    skip(144h)
    expect summary_of(ann) == "waiting at 3: Mill waiting"

    _ = plan(ann, route, window: days(30, 40))
    _ = mail_to("kent", 4)
    skip(120h)
    expect summary_of(ann, 2) == "cleared at 1: Mill silence"
  })
}

test "a refused bridge still needs a yes after leaving the route and a revival, critical or not" {
  bridge = each(mill, critical_mill)
  with_server(() => {
    ann = ann_with_owners()
    _ = plan(ann, [bridge], window: days(1, 3))
    link = link_in(mail_to("kent", 1))
    for form in ["Mill=no", "Mill=yes"] {
      _ = answer(link, form)
      expect ann.get("/movements/1").json_at("route.0.was_refused") == "true"
    }

    expect summary_of(ann) == "cleared at 1: Mill yes"
    _ = reroute(ann, 1, [])

    move_to(day(4))
    _ = reschedule(ann, 1, [bridge], days(30, 40))
    request = mail_to("kent", 2)
    expect request.contains(needs_yes) and not request.contains("critical")
    skip(144h)
    expect summary_of(ann) == "waiting at 3: Mill waiting"
  })
}

test "a new flag asks again about a bridge that was refused before, though it needs a yes either way" {
  with_server(() => {
    ann = ann_with_owners()
    _ = plan(ann, [mill], window: days(30, 40))
    first = link_in(mail_to("kent", 1))
    for form in ["Mill=no", "Mill=yes"] { _ = answer(first, form) }
    _ = reroute(ann, 1, [mill_at(13_000)])
    second = link_in(mail_to("kent", 2))

    _ = reroute(ann, 1, [critical(1, "Mill", 13_000)])
    request = mail_to("kent", 3)
    expect request.contains(needs_yes) and not request.contains("critical")
    expect answer(second, "Mill=yes").contains("not recorded")
    _ = answer(link_in(request), "Mill=yes")
    expect summary_of(ann) == "cleared at 3: Mill yes"
  })
}

test "a yes that was voided off the route doesn't keep a correction from bringing a refusal back" {
  with_server(() => {
    ann = ann_with_owners()
    _ = plan(ann, [mill], window: days(30, 40))
    _ = answer(link_in(mail_to("kent", 1)), "Mill=no")
    refused_at = ann.get("/movements/1").text_at("route.0.answered_at")
    for (mailbox, bridge) in [("typo", mill_at(11_000)), ("depot", mill)] {
      _ = readdress(1, mailbox, was_wrong: false)
      _ = reroute(ann, 1, [bridge])
      expect answer(link_in(mail_to(mailbox, 1)), "Mill=yes").contains("consent recorded")
    }

    _ = reroute(ann, 1, [])
    _ = readdress(1, "typo", was_wrong: false)
    _ = readdress(1, "depot", was_wrong: true)
    expect summary_of(ann) == "cleared at 4: "
    _ = reroute(ann, 1, [mill])
    expect summary_of(ann) == "blocked at 5: Mill no"
    expect ann.get("/movements/1").text_at("route.0.answered_at") == refused_at
  })
}

test "a no for a bridge that's off the route isn't a refusal" {
  with_server(() => {
    ann = ann_with_owners()
    _ = plan(ann, [mill], window: days(30, 40))
    link = link_in(mail_to("kent", 1))
    _ = reroute(ann, 1, [])
    expect answer(link, "Mill=no").contains("not recorded")

    _ = reroute(ann, 1, [mill])
    _ = mail_to("kent", 2)
    skip(144h)
    expect summary_of(ann) == "cleared at 3: Mill silence"
    expect ann.get("/movements/1").json_at("route.0.was_refused") == "false"
  })
}

test "a refusal belongs to the bridge's exact name" {
  with_server(() => {
    ann = ann_with_owners()
    _ = plan(ann, [mill], window: days(30, 40))
    _ = answer(link_in(mail_to("kent", 1)), "Mill=no")
    _ = reroute(ann, 1, [ordinary(1, "mill", 12_000)])
    _ = mail_to("kent", 2)
    skip(144h)
    expect summary_of(ann) == "cleared at 2: mill silence"
    expect ann.get("/movements/1").json_at("route.0.was_refused") == "false"

    _ = reroute(ann, 1, [mill])
    expect summary_of(ann) == "blocked at 3: Mill no"
  })
}
