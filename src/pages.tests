// The route as it stands, at the foot of an owner's page.
import keys
import server/scenarios { anonymous, wait }
import ./sample { arch, critical, day, days, ford, mill, ordinary, weir }
import ./scene {
  ann_with_owners, answer, cancel, foot_of, link_in, mail_to, move_to, names, plan, reroute,
  reschedule, summary_of, test_keys, with_server,
}

with scenarios
with Keys, keys.KeyChecks = test_keys()

fn planned_for(first: Int, last: Int) -> Text {
  "Now planned for {letters.dates(days(first, last))}"
}

test "the page lists the present dates, and follows a yes and a deadline" {
  with_server(() => {
    _ = plan(ann_with_owners(), [mill, ford], window: days(10, 20))
    link = link_in(mail_to("kent", 1))
    expect foot_of(link) == [
      "Now planned for Thu, 11 Mar 2027 09:00:00 UTC to Sun, 21 Mar 2027 09:00:00 UTC",
      "1. Mill: 12,000 kg, awaiting an answer",
      "2. Ford: 12,000 kg, awaiting an answer",
    ]

    _ = answer(link, "Mill=yes")
    move_to(day(6))
    wait(3s)
    expect foot_of(link) == [
      planned_for(10, 20),
      "1. Mill: 12,000 kg, consented",
      "2. Ford: 12,000 kg, consent by silence",
    ]
  })
}

test "an old link's foot has the present route, and the rest of its page has its own request" {
  with_server(() => {
    ann = ann_with_owners()
    _ = plan(ann, [mill, ford], window: days(10, 20))
    first = link_in(mail_to("kent", 1))
    _ = answer(first, "Mill=yes&Ford=yes")
    _ = reschedule(ann, 1, [weir, critical(1, "Mill", 10_000)], days(12, 14))
    request = mail_to("kent", 2)
    expect not request.contains("Mill") and not request.contains("Now planned")

    shown = anonymous().get(first)
    expect names(shown.body, days(10, 20)) and not names(shown.body, days(12, 14))
    expect shown.body.count("<fieldset>") == 1 and shown.contains("Mill: axle load up to 12,000 kg")
    for link in [first, link_in(request)] {
      expect foot_of(link) == [
        planned_for(12, 14),
        "1. Weir: 12,000 kg, awaiting an answer",
        "2. Mill: 10,000 kg, consented",
      ]
    }

    receipt = answer(first, "Weir=yes")
    expect receipt.contains("Weir: <strong>not recorded") and not receipt.contains("as it stands")
    expect summary_of(ann) == "waiting at 2: Weir waiting, Mill yes"
  })
}

test "a request with no bridges left still lists the route" {
  with_server(() => {
    ann = ann_with_owners()
    _ = plan(ann, [ford], window: days(10, 20))
    first = link_in(mail_to("kent", 1))
    _ = answer(first, "Ford=yes")
    _ = reroute(ann, 1, [ordinary(1, "Ford", 14_000)])
    _ = mail_to("kent", 2)

    shown = anonymous().get(first)
    expect shown.contains("no bridges left") and not shown.contains("<form")
    expect foot_of(first) == [planned_for(10, 20), "1. Ford: 14,000 kg, awaiting an answer"]
  })
}

test "a bridge is listed each time that it's crossed, and not once it has left, even if refused" {
  with_server(() => {
    ann = ann_with_owners()
    _ = plan(ann, [mill, ford, critical(1, "Mill", 9_000)], window: days(10, 20))
    link = link_in(mail_to("kent", 1))
    _ = answer(link, "Mill=no")
    expect foot_of(link) == [
      planned_for(10, 20),
      "1. Mill: 12,000 kg, refused",
      "2. Ford: 12,000 kg, awaiting an answer",
      "3. Mill: 9,000 kg, refused",
    ]

    _ = reroute(ann, 1, [ford])
    expect foot_of(link) == [planned_for(10, 20), "1. Ford: 12,000 kg, awaiting an answer"]
    _ = reroute(ann, 1, [])
    expect foot_of(link) == [planned_for(10, 20), "No bridges to show."]
  })
}

test "the route isn't listed while the movement is expired or cancelled" {
  with_server(() => {
    ann = ann_with_owners()
    _ = plan(ann, [ford], window: days(1, 3))
    first = link_in(mail_to("kent", 1))
    _ = answer(first, "Ford=yes")
    move_to(day(4))
    expect anonymous().get(first).contains("is over") and foot_of(first) is none

    _ = reschedule(ann, 1, [ford], days(20, 25))
    second = link_in(mail_to("kent", 2))
    expect foot_of(first) == [planned_for(20, 25), "1. Ford: 12,000 kg, awaiting an answer"]
    _ = cancel(ann)
    expect foot_of(first) is none and foot_of(second) is none
  })
}

test "each owner's list has only its own entries, with no gaps for the others'" {
  with_server(() => {
    ann = ann_with_owners()
    _ = plan(ann, [arch, mill, ordinary(2, "Mill", 9_000), ford], window: days(10, 20))
    (kents, rails) = (link_in(mail_to("kent", 1)), link_in(mail_to("rail", 1)))
    _ = answer(rails, "Mill=no")
    expect foot_of(kents) == [
      planned_for(10, 20),
      "1. Mill: 12,000 kg, awaiting an answer",
      "2. Ford: 12,000 kg, awaiting an answer",
    ]

    expect foot_of(rails) == [
      planned_for(10, 20),
      "1. Arch: 12,000 kg, awaiting an answer",
      "2. Mill: 9,000 kg, refused",
    ]

    _ = reroute(ann, 1, [arch])
    expect foot_of(kents) == [planned_for(10, 20), "No bridges to show."]
  })
}
