import keys
import sql
import server/db
import server/scenarios { anonymous }
import ./sample { critical, day, days, ordinary }
import ./scene {
  admin, answer, bridges_in, cancel, foot_of, mail_to, move_to, owners_mail, readdress, reroute,
  reschedule, shows_dates, skip, summary_of, test_keys, with_upgraded_server,
}

with scenarios
with Keys, keys.KeyChecks = test_keys()

// The migrations that each older release had run.
const before_corrections: List<db.Step> = first_steps
const before_dates: List<db.Step> = before_corrections + correction_steps
const before_was_refused: List<db.Step> = before_dates + date_steps

// The owner has said yes to Mill and no to Ford, by the link /replies/old.
const old_rows: Sql = `
  insert into bridge_owner (name, kind, email) values ('Kent', 'county', 'Typo@example.com');
  insert into movement (planner_id, description, version, route, status)
  values (1, 'A boiler', 1, '[
    {"owner_id":1,"bridge":"Mill","axle_load_kg":10,"is_critical":true},
    {"owner_id":1,"bridge":"Ford","axle_load_kg":10,"is_critical":false}]', 'blocked');
  insert into consent values
    (1, 1, '1/Mill', 1, 'Mill', 10, true, 1, 'yes', '2027-02-01 12:00Z', null),
    (1, 1, '1/Ford', 1, 'Ford', 10, false, 1, 'no', '2027-02-01 12:00Z', null);
  insert into request (planner_id, movement_id, version, owner_id, link_hash)
  values (1, 1, 1, 1, sha256('old'))
  `

fn with_rows_from_before_corrections(scene: fn()) {
  with_upgraded_server(before_corrections, [old_rows], scene)
}

test "a request from before corrections counts as mailed to the address on file at the upgrade" {
  with_rows_from_before_corrections(() => {
    _ = answer("/replies/old", "Ford=yes")
    expect summary_of(admin()) == "cleared at 1: Mill yes, Ford yes"
    _ = readdress(1, "kent", was_wrong: true)
    expect summary_of(admin()) == "blocked at 2: Mill waiting, Ford no"
    expect admin().get("/movements/1").text_at("route.1.answered_at").starts_with("2027-02-01T12")
    expect anonymous().get("/replies/old").status() == 404
    expect bridges_in(mail_to("kent", 1)).size == 2
  })
}

test "a request from before corrections isn't touched when a later address is called wrong" {
  with_rows_from_before_corrections(() => {
    _ = readdress(1, "depot", was_wrong: false)
    _ = readdress(1, "kent", was_wrong: true)
    expect summary_of(admin()) == "blocked at 1: Mill yes, Ford no"
    expect anonymous().get("/replies/old").status() == 200
  })
}

test "a movement from before dates has a null window" {
  with_rows_from_before_corrections(() => {
    expect admin().get("/movements/1").json_at("window") == "null"
    expect admin().get("/movements").json_at("items.0.window") == "null"
    expect not anonymous().get("/replies/old").contains("Dates")
  })
}

test "a page from before dates lists its route without dates, and shows a name as it was typed" {
  renamed: Sql = `
    update movement set status = 'cleared',
      route = '[{"owner_id":1,"bridge":"A<b>&C","axle_load_kg":12000,"is_critical":true}]';
    delete from consent where bridge = 'Ford';
    update consent set bridge_key = '1/A<b>&C', bridge = 'A<b>&C', axle_load_kg = 12000
    `
  with_upgraded_server(before_dates, [old_rows, renamed], () => {
    expect foot_of("/replies/old") == ["1. A&lt;b&gt;&amp;C: 12,000 kg, consented"]
  })
}

test "a yes from before dates covers every date, and a refusal is asked about for the first window" {
  with_rows_from_before_corrections(() => {
    _ = readdress(1, "kent", was_wrong: false)
    _ = reschedule(admin(), 1, [critical(1, "Mill", 10), ordinary(1, "Ford", 10)], days(10, 20))
    expect summary_of(admin()) == "blocked at 2: Mill yes, Ford no"
    request = mail_to("kent", 1)
    expect bridges_in(request) == ["Ford: axle load 10 kg"]
      and shows_dates(request.body, days(10, 20))

    _ = answer("/replies/old", "Mill=no")
    expect bridges_in(mail_to("kent", 2)) == ["Mill: axle load 10 kg"]
    expect owners_mail() == (2, 0)
  })
}

test "a movement that was cleared before dates stays so, until it's given a window and that ends" {
  cleared: Sql = `
    update consent set answer = 'yes', refused_at = answered_at, refused_in = 1, lifted_in = 1
    where bridge = 'Ford';
    update movement set status = 'cleared'
    `
  with_upgraded_server(before_dates, [old_rows, cleared], () => {
    _ = readdress(1, "kent", was_wrong: false)
    move_to(day(400))
    expect summary_of(admin()) == "cleared at 1: Mill yes, Ford yes"
    expect admin().get("/movements/1").json_at("window") == "null"

    _ = reschedule(admin(), 1, [critical(1, "Mill", 10), ordinary(1, "Ford", 10)], days(410, 420))
    expect summary_of(admin()) == "cleared at 2: Mill yes, Ford yes"
    expect owners_mail() == (0, 0)
    move_to(day(420))
    expect summary_of(admin()) == "expired at 2: Mill yes, Ford yes"
  })
}

test "a request from before was_refused keeps its word on silence, and the next one needs a yes" {
  asked_again: Sql = `
    update movement set version = 2, status = 'waiting';
    update request set version = 2, due_at = '2027-03-03 09:00Z';
    update consent set asked_in = 2;
    update consent set answer = 'waiting', answered_at = null, reply_by = '2027-03-03 09:00Z',
      refused_at = answered_at, refused_in = 1, lifted_in = 1
    where bridge = 'Ford'
    `
  with_upgraded_server(before_was_refused, [old_rows, asked_again], () => {
    _ = readdress(1, "kent", was_wrong: false)
    route = [critical(1, "Mill", 10), ordinary(1, "Ford", 10)]
    _ = reroute(admin(), 1, route)
    shown = anonymous().get("/replies/old")
    expect shown.contains("that counts as consent") and not shown.contains("refused before")
    skip(48h)
    expect summary_of(admin()) == "cleared at 3: Mill yes, Ford silence"
    expect admin().get("/movements/1").json_at("route.0.was_refused") == "false"
    expect admin().get("/movements/1").json_at("route.1.was_refused") == "true"

    _ = reroute(admin(), 1, [])
    _ = reroute(admin(), 1, route)
    expect mail_to("kent", 1).contains("- Ford: axle load 10 kg. This bridge was refused before")
    skip(144h)
    expect summary_of(admin()) == "waiting at 5: Mill waiting, Ford waiting"
  })
}

test "a window from before was_refused that ends after 9999 can be read, mailed, changed and cancelled" {
  too_late: Sql = `
    update movement
    set dates = '{"starts_at":"9999-12-30T00:00:00.000Z","ends_at":"+010000-01-01T22:59:59.000Z"}';
    update request set dates = (select dates from movement);
    update consent set dates = (select dates from movement);
    update consent set refused_at = answered_at, refused_in = 1 where answer = 'no'
    `
  with_upgraded_server(before_was_refused, [old_rows, too_late], () => {
    _ = readdress(1, "kent", was_wrong: false)
    expect admin().get("/movements/1").text_at("window.ends_at") == "+010000-01-01T22:59:59.000Z"
    expect admin().get("/movements").int_at("items.size") == 1
    expect reroute(admin(), 1, [ordinary(1, "Weir", 10)]).status() == 200
    dates = "Dates: Thu, 30 Dec 9999 00:00:00 UTC to Sat, 01 Jan 10000 22:59:59 UTC"
    expect mail_to("kent", 1).contains(dates) and anonymous().get("/replies/old").contains(dates)

    if each(false, true) {
      expect reschedule(admin(), 1, [], days(10, 20)).status() == 200
    }

    expect cancel(admin()).text_at("status") == "cancelled"
  })
}
