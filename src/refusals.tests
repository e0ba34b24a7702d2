// Once a bridge has been refused in a movement, silence no longer consents to it there.
import keys
import server/scenarios { anonymous }
import ./sample { critical_mill, day, days, ford, mill, mill_at }
import ./scene {
  ann_with_owners, answer, link_in, mail_to, move_to, owners_mail, plan, reroute, reschedule, skip,
  summary_of, test_keys, with_server,
}

with scenarios
with Keys, keys.KeyChecks = test_keys()

const needs_yes: Str = "This bridge was refused before, so it needs your yes."

test "a load that was refused waits for a yes, even after a yes to a lighter one" {
  with_server(() => {
    ann = ann_with_owners()
    _ = plan(ann, [mill], window: days(30, 40))
    _ = answer(link_in(mail_to("kent", 1)), "Mill=no")
    _ = reroute(ann, 1, [mill_at(8_000)])
    _ = answer(link_in(mail_to("kent", 2)), "Mill=yes")
    expect summary_of(ann) == "cleared at 2: Mill yes"

    _ = reroute(ann, 1, [mill, ford])
    request = mail_to("kent", 3)
    skip(144h)
    expect summary_of(ann) == "waiting at 3: Mill waiting, Ford silence"
    expect request.contains("- Mill: axle load 12,000 kg. {needs_yes}")
    expect request.contains("- Ford: axle load 12,000 kg. If you don't reply in time, that counts")
    expect anonymous().get(link_in(request)).body.count(needs_yes) == 1
    shown = ann.get("/movements/1")
    expect shown.json_at("route.0.was_refused") == "true"
    expect shown.json_at("route.0.is_critical") == "false"
    expect shown.json_at("route.1.was_refused") == "false"

    _ = answer(link_in(request), "Mill=yes")
    expect summary_of(ann) == "cleared at 3: Mill yes, Ford silence"
    _ = reroute(ann, 1, [mill_at(10_000), ford])
    expect summary_of(ann) == "cleared at 4: Mill yes, Ford silence"
    expect owners_mail() == (3, 0)
  })
}

test "dates that were refused wait for a yes, but only in that movement" {
  with_server(() => {
    ann = ann_with_owners()
    route = [mill]
    _ = plan(ann, route, window: days(30, 40))
    _ = answer(link_in(mail_to("kent", 1)), "Mill=no")
    _ = reschedule(ann, 1, route, days(50, 60))
    _ = answer(link_in(mail_to("kent", 2)), "Mill=yes")
    _ = reschedule(ann, 1, route, days(30, 40))
    _ = mail_to("kent", 3)
    skip(144h)
    expect summary_of(ann) == "waiting at 3: Mill waiting"

    _ = plan(ann, route, window: days(30, 40))
    _ = mail_to("kent", 4)
    skip(120h)
    expect summary_of(ann, 2) == "cleared at 1: Mill silence"
  })
}

test "a refused bridge still needs a yes after leaving the route and a revival, critical or not" {
  bridge = each(mill, critical_mill)
  with_server(() => {
    ann = ann_with_owners()
    _ = plan(ann, [bridge], window: days(1, 3))
    link = link_in(mail_to("kent", 1))
    for form in ["Mill=no", "Mill=yes"] {
      _ = answer(link, form)
      expect ann.get("/movements/1").json_at("route.0.was_refused") == "true"
    }

    expect summary_of(ann) == "cleared at 1: Mill yes"
    _ = reroute(ann, 1, [])

    move_to(day(4))
    _ = reschedule(ann, 1, [bridge], days(30, 40))
    request = mail_to("kent", 2)
    expect request.contains(needs_yes) and not request.contains("critical")
    skip(144h)
    expect summary_of(ann) == "waiting at 3: Mill waiting"
  })
}
