import keys
import server/scenarios { anonymous }
import ./sample { critical, ordinary }
import ./scene {
  add_planner, answer, bridges_in, finish_jobs, link_in, mail_to, mails_to, plan, readdress,
  register_owner, reroute, skip, summary_of, test_keys, with_server,
}

with scenarios
with Keys, keys.KeyChecks = test_keys()

fn correct(owner_id: Int) {
  expect readdress(owner_id, "kent", was_wrong: true).status() == 200
}

fn is_dead(link: Str) -> Bool {
  anonymous().get(link).status() == 404 and answer(link, "Mill=yes&Ford=no").status() == 404
}

test "a correction voids the wrong address's yes and silence, and asks the right one" {
  with_server(() => {
    (ann, kent, rail) = (add_planner("ann"), register_owner("typo"), register_owner("rail"))
    _ = plan(ann, [
      critical(kent, "Mill", 12_000),
      ordinary(kent, "Ford", 12_000),
      ordinary(rail, "Arch", 12_000),
    ])
    wrong = link_in(mail_to("typo", 1))
    _ = answer(link_in(mail_to("rail", 1)), "Arch=yes")
    _ = answer(wrong, "Mill=yes")
    skip(120h)
    expect summary_of(ann) == "cleared at 1: Mill yes, Ford silence, Arch yes"

    correct(kent)
    expect summary_of(ann) == "waiting at 2: Mill waiting, Ford waiting, Arch yes"
    expect is_dead(wrong)
    finish_jobs()
    expect mails_to("kent").size == 1 and mails_to("typo").size == 1 and mails_to("rail").size == 1
    request = mail_to("kent", 1)
    expect bridges_in(request) == ["Mill: axle load 12,000 kg", "Ford: axle load 12,000 kg"]
    expect mail_to("ann", 2).header("subject") == "Waiting for consent: movement 1, route version 2"

    _ = answer(link_in(request), "Mill=yes")
    skip(120h - 1m)
    expect summary_of(ann) == "waiting at 2: Mill yes, Ford waiting, Arch yes"
    skip(1m)
    expect summary_of(ann) == "cleared at 2: Mill yes, Ford silence, Arch yes"
  })
}

test "a correction voids a running deadline, and the right address gets a whole period" {
  with_server(() => {
    (ann, kent) = (add_planner("ann"), register_owner("typo"))
    _ = plan(ann, [ordinary(kent, "Ford", 12_000)])
    _ = mail_to("typo", 1)
    skip(60h)
    correct(kent)

    finish_jobs()
    skip(60h)
    expect summary_of(ann) == "waiting at 2: Ford waiting"
    skip(60h - 1m)
    expect summary_of(ann) == "waiting at 2: Ford waiting"
    skip(1m)
    expect summary_of(ann) == "cleared at 2: Ford silence"
  })
}

test "a refusal that the wrong address lifted blocks again, and an earlier address's yes stands" {
  with_server(() => {
    (ann, kent) = (add_planner("ann"), register_owner("kent"))
    mill = ordinary(kent, "Mill", 12_000)
    _ = plan(ann, [mill, ordinary(kent, "Ford", 12_000)])
    first = link_in(mail_to("kent", 1))
    _ = answer(first, "Mill=yes&Ford=no")
    refused_at = ann.get("/movements/1").text_at("route.1.answered_at")
    _ = readdress(kent, "typo", was_wrong: false)
    _ = reroute(ann, 1, [mill, ordinary(kent, "Ford", 10_000)])
    _ = answer(link_in(mail_to("typo", 1)), "Ford=yes")
    expect summary_of(ann) == "cleared at 2: Mill yes, Ford yes"

    correct(kent)
    expect summary_of(ann) == "blocked at 3: Mill yes, Ford no"
    expect ann.get("/movements/1").text_at("route.1.answered_at") == refused_at
    request = mail_to("kent", 2)
    expect bridges_in(request) == ["Ford: axle load 10,000 kg"]
    skip(121h)
    expect summary_of(ann) == "blocked at 3: Mill yes, Ford no"
    expect anonymous().get(first).contains("Mill: axle load")
    _ = answer(link_in(request), "Ford=yes")
    expect summary_of(ann) == "cleared at 3: Mill yes, Ford yes"
  })
}

test "a correction reaches every planner's movements, and only those with something to ask" {
  with_server(() => {
    (ann, bob) = (add_planner("ann"), add_planner("bob"))
    (kent, rail) = (register_owner("typo"), register_owner("rail"))
    for planner in [ann, bob] { _ = plan(planner, [ordinary(kent, "Ford", 12_000)]) }
    _ = plan(ann, [ordinary(rail, "Arch", 12_000)])
    finish_jobs()

    correct(kent)
    expect readdress(kent, "kent", was_wrong: true).status() == 400
    expect summary_of(ann, 1) == "waiting at 2: Ford waiting"
    expect summary_of(bob, 2) == "waiting at 2: Ford waiting"
    expect summary_of(ann, 3) == "waiting at 1: Arch waiting"
    finish_jobs()
    expect mails_to("kent").map(mail => mail.header("subject")).sorted() == [
      "Consent requested: movement 1, route version 2",
      "Consent requested: movement 2, route version 2",
    ]
  })
}
