// What a change of dates voids, and whom it asks.
import json
import keys
import server/scenarios { anonymous }
import ./letters
import ./sample { arch, critical_mill, day, days, ford, weir }
import ./scene {
  ann_with_owners, answer, bridges_in, link_in, mail_to, owners_mail, plan, reschedule, shows_dates,
  skip, summary_of, test_keys, with_server,
}

with scenarios
with Keys, keys.KeyChecks = test_keys()

test "a window covers itself, and nothing that overhangs either end" {
  expect covers(days(10, 20), days(10, 20))
  expect not covers(days(10, 20), Window { starts_at: day(10) - 1us, ends_at: day(20) })
  expect not covers(days(10, 20), Window { starts_at: day(10), ends_at: day(20) + 1us })
  expect covers(none, days(10, 20)) and not covers(days(10, 20), none)
}

test "dates within those asked about void nothing, and a day more voids every consent" {
  with_server(() => {
    ann = ann_with_owners()
    _ = plan(ann, [critical_mill, ford, arch], window: days(10, 20))
    expect owners_mail() == (1, 1)
    first = link_in(mail_to("kent", 1))
    _ = answer(first, "Mill=yes")
    skip(120h)
    expect summary_of(ann) == "cleared at 1: Mill yes, Ford silence, Arch silence"

    _ = reschedule(ann, 1, [critical_mill, ford, arch], days(12, 14))
    expect summary_of(ann) == "cleared at 2: Mill yes, Ford silence, Arch silence"
    _ = reschedule(ann, 1, [critical_mill, ford, arch], days(10, 20))
    expect summary_of(ann) == "cleared at 3: Mill yes, Ford silence, Arch silence"
    expect owners_mail() == (1, 1)

    _ = reschedule(ann, 1, [critical_mill, ford, arch, weir], days(10, 21))
    expect owners_mail() == (2, 2)
    (kents, rails) = (mail_to("kent", 2), mail_to("rail", 2))
    expect bridges_in(kents) == ["Mill", "Ford", "Weir"].map(name => "{name}: axle load 12,000 kg")
    expect bridges_in(rails) == ["Arch: axle load 12,000 kg"]
    expect shows_dates(kents.body, days(10, 21)) and shows_dates(rails.body, days(10, 21))
    expect answer(first, "Mill=yes").contains("not recorded")
    expect summary_of(ann) == "waiting at 4: Mill waiting, Ford waiting, Arch waiting, Weir waiting"
  })
}

test "each consent covers the window that its own request named" {
  with_server(() => {
    ann = ann_with_owners()
    _ = plan(ann, [ford], window: days(10, 20))
    _ = answer(link_in(mail_to("kent", 1)), "Ford=yes")
    _ = reschedule(ann, 1, [ford, arch], days(12, 14))
    request = mail_to("rail", 1)
    expect shows_dates(request.body, days(12, 14))
    _ = answer(link_in(request), "Arch=yes")

    _ = reschedule(ann, 1, [ford, arch], days(15, 17))
    expect summary_of(ann) == "waiting at 3: Ford yes, Arch waiting"
    expect owners_mail() == (1, 2)
  })
}

test "new dates void a running deadline" {
  with_server(() => {
    ann = ann_with_owners()
    _ = plan(ann, [ford], window: days(10, 20))
    _ = mail_to("kent", 1)
    skip(96h)
    _ = reschedule(ann, 1, [ford], days(9, 19))
    _ = mail_to("kent", 2)
    skip(119h)
    expect summary_of(ann) == "waiting at 2: Ford waiting"
    skip(1h)
    expect summary_of(ann) == "cleared at 2: Ford silence"
  })
}

test "a refusal blocks whatever the dates, and its owner is asked about each new window" {
  moved = each(days(30, 35), days(12, 14))
  with_server(() => {
    ann = ann_with_owners()
    _ = plan(ann, [arch], window: days(10, 20))
    _ = answer(link_in(mail_to("rail", 1)), "Arch=no")
    _ = reschedule(ann, 1, [arch], moved)
    request = mail_to("rail", 2)
    expect shows_dates(request.body, moved)
    skip(121h)
    expect summary_of(ann) == "blocked at 2: Arch no"

    expect reschedule(ann, 1, [arch], moved).int_at("version") == 3
    expect owners_mail() == (0, 2)
    _ = answer(link_in(request), "Arch=yes")
    expect summary_of(ann) == "cleared at 3: Arch yes"
  })
}

test "an owner who refuses dates that have since changed is asked about the present ones" {
  with_server(() => {
    ann = ann_with_owners()
    _ = plan(ann, [arch, ford], window: days(10, 20))
    expect owners_mail() == (1, 1)
    fords_deadline = ann.get("/movements/1").text_at("route.1.reply_by")
    _ = reschedule(ann, 1, [arch, ford], days(12, 14))
    expect owners_mail() == (1, 1)
    first = link_in(mail_to("rail", 1))
    expect shows_dates(anonymous().get(first).body, days(10, 20))

    _ = answer(first, "Arch=no")
    expect summary_of(ann) == "blocked at 3: Arch no, Ford waiting"
    expect shows_dates(mail_to("rail", 2).body, days(12, 14))
    expect shows_dates(anonymous().get(first).body, days(10, 20))
    expect ann.get("/movements/1").text_at("route.1.reply_by") == fords_deadline

    _ = answer(first, "Arch=no")
    expect summary_of(ann) == "blocked at 3: Arch no, Ford waiting"
    expect owners_mail() == (1, 2)
  })
}

type Hour = Int where 0 <= it <= 23
type Offset = Int where -23 <= it <= 23

test "a window is accepted just if it ends by 9999 in UTC, and is then mailed with that end" (
  hour: Hour,
  offset: Offset,
) {
  zone = "{if offset < 0 { "-" } else { "+" }}{offset.abs().zero_pad(2)}:00"
  window = json.object()
    .text("starts_at", "9999-12-20T00:00:00Z")
    .text("ends_at", "9999-12-31T{hour.zero_pad(2)}:00:00{zone}")
  body = json.object()
    .text("description", "A boiler")
    .put("route", [critical_mill])
    .object("window", window)
    .finish()
  with_server(() => {
    status = ann_with_owners().post("/movements", body).status()
    in_utc = hour - offset
    expect status == if in_utc < 24 { 201 } else { 400 }
    if status == 400 { return }
    date = if in_utc < 0 { "Thu, 30" } else { "Fri, 31" }
    expect mail_to("kent", 1)
      .contains("to {date} Dec 9999 {in_utc.floor_mod(24).zero_pad(2)}:00:00 UTC")
  })
}

type Year = Int where 9_990 <= it <= 19_000

test "any saved window is written with its own year" (year: Year) {
  text = if year > 9_999 { "+{year.zero_pad(6)}" } else { "{year}" }
  window = json.decode<Window>(
    "\{\"starts_at\":\"{text}-12-01T00:00:00Z\",\"ends_at\":\"{text}-12-31T23:59:59.9999Z\"}"
  )
  expect letters.dates(window).contains(" 01 Dec {year} 00:00:00 UTC to ")
  expect letters.dates(window).ends_with(" 31 Dec {year} 23:59:59 UTC")
}
