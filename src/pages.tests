// The route as it stands, at the foot of an owner's page.
import keys
import sql
import tasks
import server/scenarios { TestClient, anonymous, wait }
import server/test_db
import ./sample { arch, critical, critical_mill, day, days, ford, mill, ordinary, weir }
import ./scene {
  ann_with_owners, answer, cancel, finish_jobs, foot_of, link_in, mail_to, move_to, plan, readdress,
  reroute, reschedule, shows_dates, summary_of, test_keys, with_server,
}

with scenarios
with Keys, keys.KeyChecks = test_keys()

fn planned_for(first: Int, last: Int) -> Text {
  "Now planned for {letters.dates(days(first, last))}"
}

test "the page lists the present dates, and follows a yes and a deadline" {
  with_server(() => {
    _ = plan(ann_with_owners(), [critical_mill, ford], window: days(10, 20))
    link = link_in(mail_to("kent", 1))
    expect foot_of(link) == [
      "Now planned for Thu, 11 Mar 2027 09:00:00 UTC to Sun, 21 Mar 2027 09:00:00 UTC",
      "1. Mill: 12,000 kg, awaiting an answer",
      "2. Ford: 12,000 kg, awaiting an answer",
    ]

    _ = answer(link, "Mill=yes")
    move_to(day(6))
    wait(3s)
    expect foot_of(link) == [
      planned_for(10, 20),
      "1. Mill: 12,000 kg, consented",
      "2. Ford: 12,000 kg, consent by silence",
    ]
  })
}

test "an old link's foot has the present route, and the rest of its page has its own request" {
  with_server(() => {
    ann = ann_with_owners()
    _ = plan(ann, [critical_mill, ford], window: days(10, 20))
    first = link_in(mail_to("kent", 1))
    _ = answer(first, "Mill=yes&Ford=yes")
    _ = reschedule(ann, 1, [weir, critical(1, "Mill", 10_000)], days(12, 14))
    request = mail_to("kent", 2)
    expect not request.contains("Mill") and not request.contains("Now planned")

    shown = anonymous().get(first)
    expect shows_dates(shown.body, days(10, 20)) and not shows_dates(shown.body, days(12, 14))
    expect shown.body.count("<fieldset>") == 1 and shown.contains("Mill: axle load up to 12,000 kg")
    for link in [first, link_in(request)] {
      expect foot_of(link) == [
        planned_for(12, 14),
        "1. Weir: 12,000 kg, awaiting an answer",
        "2. Mill: 10,000 kg, consented",
      ]
    }

    receipt = answer(first, "Weir=yes")
    expect receipt.contains("Weir: <strong>not recorded") and not receipt.contains("as it stands")
    expect summary_of(ann) == "waiting at 2: Weir waiting, Mill yes"
  })
}

test "a request with no bridges left still lists the route" {
  with_server(() => {
    ann = ann_with_owners()
    _ = plan(ann, [ford], window: days(10, 20))
    first = link_in(mail_to("kent", 1))
    _ = answer(first, "Ford=yes")
    _ = reroute(ann, 1, [ordinary(1, "Ford", 14_000)])
    _ = mail_to("kent", 2)

    shown = anonymous().get(first)
    expect shown.contains("no bridges left") and not shown.contains("<form")
    expect foot_of(first) == [planned_for(10, 20), "1. Ford: 14,000 kg, awaiting an answer"]
  })
}

test "a bridge is listed each time that it's crossed, and not once it has left, even if refused" {
  with_server(() => {
    ann = ann_with_owners()
    _ = plan(ann, [critical_mill, ford, critical(1, "Mill", 9_000)], window: days(10, 20))
    link = link_in(mail_to("kent", 1))
    _ = answer(link, "Mill=no")
    expect foot_of(link) == [
      planned_for(10, 20),
      "1. Mill: 12,000 kg, refused",
      "2. Ford: 12,000 kg, awaiting an answer",
      "3. Mill: 9,000 kg, refused",
    ]

    _ = reroute(ann, 1, [ford])
    expect foot_of(link) == [planned_for(10, 20), "1. Ford: 12,000 kg, awaiting an answer"]
    _ = reroute(ann, 1, [])
    expect foot_of(link) == [planned_for(10, 20), "No bridges to show."]
  })
}

test "the route isn't listed while the movement is expired or cancelled" {
  with_server(() => {
    ann = ann_with_owners()
    _ = plan(ann, [ford], window: days(1, 3))
    first = link_in(mail_to("kent", 1))
    _ = answer(first, "Ford=yes")
    move_to(day(4))
    expect anonymous().get(first).contains("is over") and foot_of(first) is none

    _ = reschedule(ann, 1, [ford], days(20, 25))
    second = link_in(mail_to("kent", 2))
    expect foot_of(first) == [planned_for(20, 25), "1. Ford: 12,000 kg, awaiting an answer"]
    _ = cancel(ann)
    expect foot_of(first) is none and foot_of(second) is none
  })
}

test "each owner's list has only its own entries, with no gaps for the others'" {
  with_server(() => {
    ann = ann_with_owners()
    _ = plan(ann, [arch, critical_mill, ordinary(2, "Mill", 9_000), ford], window: days(10, 20))
    (kents, rails) = (link_in(mail_to("kent", 1)), link_in(mail_to("rail", 1)))
    _ = answer(rails, "Mill=no")
    expect foot_of(kents) == [
      planned_for(10, 20),
      "1. Mill: 12,000 kg, awaiting an answer",
      "2. Ford: 12,000 kg, awaiting an answer",
    ]

    expect foot_of(rails) == [
      planned_for(10, 20),
      "1. Arch: 12,000 kg, awaiting an answer",
      "2. Mill: 9,000 kg, refused",
    ]

    _ = reroute(ann, 1, [arch])
    expect foot_of(kents) == [planned_for(10, 20), "No bridges to show."]
  })
}

test "the foot says that it has only the owner's bridges, whether or not the route has others" {
  with_server(() => {
    ann = ann_with_owners()
    _ = plan(ann, [mill], window: days(30, 40))
    link = link_in(mail_to("kent", 1))
    ending = "\n<p>Only your own bridges are listed.</p>\n</section>"
    expect anonymous()
      .get(link).body
      .contains("Mill: 12,000 kg, awaiting an answer</li></ol>{ending}")

    _ = reroute(ann, 1, [arch])
    shown = anonymous().get(link).body
    expect shown.contains("<p>No bridges to show.</p>{ending}")
    _ = reroute(ann, 1, [])
    expect anonymous().get(link).body == shown
  })
}

// Returns the list that the owner's page should have, going by what the planner is shown.
fn planners_lines(planner: TestClient, owner_id: Int) -> List<Text> {
  shown = planner.get("/movements/1")
  var lines = List<Text>()
  for at in 0..shown.int_at("route.size") {
    if shown.int_at("route.{at}.owner_id") != owner_id { continue }
    words = match shown.text_at("route.{at}.answer") {
      "waiting" => "awaiting an answer"
      "yes" => "consented"
      "silence" => "consent by silence"
      "no" => "refused"
      other => panic("{other} isn't an answer")
    }

    load = shown.int_at("route.{at}.axle_load_kg").with_commas()
    lines.push("{lines.size + 1}. {shown.text_at("route.{at}.bridge")}: {load} kg, {words}")
  }

  lines
}

test "the list agrees with the planner's through silence, a new flag, a refusal and a correction" {
  with_server(() => {
    ann = ann_with_owners()
    _ = plan(ann, [critical_mill, arch, ford, weir], window: days(10, 20))
    first = link_in(mail_to("kent", 1))
    _ = answer(first, "Mill=no")
    move_to(day(6))
    wait(3s)
    expect summary_of(ann) == "blocked at 1: Mill no, Arch silence, Ford silence, Weir silence"
    expect foot_of(first) == [planned_for(10, 20)] + planners_lines(ann, 1)

    _ = readdress(1, "typo", was_wrong: false)
    _ = reroute(ann, 1, [ford, critical(1, "Mill", 8_000), critical(1, "Ford", 5_000), weir])
    _ = answer(link_in(mail_to("typo", 1)), "Mill=yes")
    expect summary_of(ann) == "waiting at 2: Ford waiting, Mill yes, Ford waiting, Weir silence"
    expect foot_of(first) == [planned_for(10, 20)] + planners_lines(ann, 1)

    _ = readdress(1, "kent", was_wrong: true)
    expect summary_of(ann) == "blocked at 3: Ford waiting, Mill no, Ford waiting, Weir silence"
    expect foot_of(first) == [planned_for(10, 20)] + planners_lines(ann, 1)
  })
}

test "a page that races a route change has all of the old route or all of the new" {
  with_server(() => {
    ann = ann_with_owners()
    _ = plan(ann, [critical_mill, ford], window: days(10, 20))
    link = link_in(mail_to("kent", 1))
    _ = answer(link, "Mill=yes&Ford=yes")
    finish_jobs()
    before = foot_of(link)
    (during, _) = simulate(
      only: [],
      () => tasks.all(
        () => List.filled_by(4, _ => foot_of(link)),
        () => reschedule(ann, 1, [weir, critical(1, "Mill", 14_000)], days(12, 14)),
      ),
    )

    after = foot_of(link)
    expect after == [planned_for(12, 14)] + planners_lines(ann, 1)
    expect during.all(foot => foot == before or foot == after)
  })
}

test "opening the page saves nothing, even once the window has ended" {
  with_server(() => {
    _ = plan(ann_with_owners(), [critical_mill], window: days(1, 3))
    link = link_in(mail_to("kent", 1))
    finish_jobs()
    saved: Sql = `
      select movement::text from movement union all select consent::text from consent
      union all select request::text from request union all select st_jobs::text from st_jobs
      `
    before = test_db.rows(saved)
    expect foot_of(link) is not none
    move_to(day(4))
    expect foot_of(link) is none
    expect test_db.rows(saved) == before
  })
}
