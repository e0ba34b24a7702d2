import keys
import tasks
import server/scenarios { anonymous, set_peer, wait }
import ./sample { critical, critical_mill, day, days, mill, mill_at, ordinary }
import ./scene {
  add_planner, admin, answer, bridges_in, distinct_mails_to, finish_jobs, link_in, mail_to,
  mails_to, move_to, plan, readdress, register_owner, reroute, reschedule, skip, summary_of,
  test_keys, with_server,
}

with scenarios
with Keys, keys.KeyChecks = test_keys()

fn correct(owner_id: Int) {
  expect readdress(owner_id, "kent", was_wrong: true).status() == 200
}

fn is_dead(link: Str) -> Bool {
  anonymous().get(link).status() == 404 and answer(link, "Mill=yes&Ford=no").status() == 404
}

test "a correction voids the wrong address's yes and silence, and asks the right one" {
  with_server(() => {
    (ann, kent, rail) = (add_planner("ann"), register_owner("typo"), register_owner("rail"))
    _ = plan(ann, [
      critical(kent, "Mill", 12_000),
      ordinary(kent, "Ford", 12_000),
      ordinary(rail, "Arch", 12_000),
    ])
    wrong = link_in(mail_to("typo", 1))
    _ = answer(link_in(mail_to("rail", 1)), "Arch=yes")
    _ = answer(wrong, "Mill=yes")
    skip(120h)
    expect summary_of(ann) == "cleared at 1: Mill yes, Ford silence, Arch yes"

    correct(kent)
    expect summary_of(ann) == "waiting at 2: Mill waiting, Ford waiting, Arch yes"
    expect is_dead(wrong)
    finish_jobs()
    expect mails_to("kent").size == 1 and mails_to("typo").size == 1 and mails_to("rail").size == 1
    request = mail_to("kent", 1)
    expect bridges_in(request) == ["Mill: axle load 12,000 kg", "Ford: axle load 12,000 kg"]
    expect mail_to("ann", 2).header("subject") == "Waiting for consent: movement 1, route version 2"

    _ = answer(link_in(request), "Mill=yes")
    skip(120h - 1m)
    expect summary_of(ann) == "waiting at 2: Mill yes, Ford waiting, Arch yes"
    skip(1m)
    expect summary_of(ann) == "cleared at 2: Mill yes, Ford silence, Arch yes"
  })
}

test "a correction voids a running deadline, and the right address gets a whole period" {
  with_server(() => {
    (ann, kent) = (add_planner("ann"), register_owner("typo"))
    _ = plan(ann, [ordinary(kent, "Ford", 12_000)])
    _ = mail_to("typo", 1)
    skip(60h)
    correct(kent)

    finish_jobs()
    skip(60h)
    expect summary_of(ann) == "waiting at 2: Ford waiting"
    skip(60h - 1m)
    expect summary_of(ann) == "waiting at 2: Ford waiting"
    skip(1m)
    expect summary_of(ann) == "cleared at 2: Ford silence"
  })
}

test "a refusal that the wrong address lifted blocks again, and an earlier address's yes stands" {
  with_server(() => {
    (ann, kent) = (add_planner("ann"), register_owner("kent"))
    _ = plan(ann, [mill, ordinary(kent, "Ford", 12_000)])
    first = link_in(mail_to("kent", 1))
    _ = answer(first, "Mill=yes&Ford=no")
    refused_at = ann.get("/movements/1").text_at("route.1.answered_at")
    _ = readdress(kent, "typo", was_wrong: false)
    _ = reroute(ann, 1, [mill, ordinary(kent, "Ford", 10_000)])
    _ = answer(link_in(mail_to("typo", 1)), "Ford=yes")
    expect summary_of(ann) == "cleared at 2: Mill yes, Ford yes"

    correct(kent)
    expect summary_of(ann) == "blocked at 3: Mill yes, Ford no"
    expect ann.get("/movements/1").text_at("route.1.answered_at") == refused_at
    request = mail_to("kent", 2)
    expect bridges_in(request) == ["Ford: axle load 10,000 kg"]
    skip(121h)
    expect summary_of(ann) == "blocked at 3: Mill yes, Ford no"
    expect anonymous().get(first).contains("Mill: axle load")
    _ = answer(link_in(request), "Ford=yes")
    expect summary_of(ann) == "cleared at 3: Mill yes, Ford yes"
  })
}

test "a refusal that the wrong address lifted blocks again, though its bridge left the route" {
  is_corrected_first = each(true, false)
  with_server(() => {
    (ann, kent) = (add_planner("ann"), register_owner("kent"))
    _ = plan(ann, [mill], window: days(30, 40))
    _ = answer(link_in(mail_to("kent", 1)), "Mill=no")
    refused_at = ann.get("/movements/1").text_at("route.0.answered_at")
    _ = readdress(kent, "typo", was_wrong: false)
    _ = reroute(ann, 1, [mill_at(11_000)])
    _ = answer(link_in(mail_to("typo", 1)), "Mill=yes")
    _ = reroute(ann, 1, [])
    finish_jobs()

    if is_corrected_first {
      reports = mails_to("ann").size
      correct(kent)
      finish_jobs()
      expect summary_of(ann) == "cleared at 3: " and mails_to("ann").size == reports
      expect mails_to("kent").size == 1 and mails_to("typo").size == 1
      _ = reroute(ann, 1, [mill])
    } else {
      _ = reroute(ann, 1, [mill])
      _ = mail_to("typo", 2)
      expect summary_of(ann) == "waiting at 4: Mill waiting"
      correct(kent)
    }

    version = if is_corrected_first { 4 } else { 5 }
    expect summary_of(ann) == "blocked at {version}: Mill no"
    expect ann.get("/movements/1").text_at("route.0.answered_at") == refused_at
    link = link_in(mail_to("kent", 2))
    skip(144h)
    expect summary_of(ann) == "blocked at {version}: Mill no"
    _ = answer(link, "Mill=yes")
    expect summary_of(ann) == "cleared at {version}: Mill yes"
  })
}

test "the right address is told that a refusal is on file, and not that it refused" {
  with_server(() => {
    (ann, kent) = (add_planner("ann"), register_owner("typo"))
    _ = plan(ann, [mill], window: days(30, 40))
    _ = answer(link_in(mail_to("typo", 1)), "Mill=no")
    correct(kent)
    request = mail_to("kent", 1)
    for words in [copy request.body, anonymous().get(link_in(request)).body] {
      expect words.contains("A refusal of this bridge is on file, and stands until you say yes.")
      expect not words.contains("You refused")
    }
  })
}

test "a correction reaches every planner's movements, and only those with something to ask" {
  with_server(() => {
    (ann, bob) = (add_planner("ann"), add_planner("bob"))
    (kent, rail) = (register_owner("typo"), register_owner("rail"))
    for planner in [ann, bob] { _ = plan(planner, [ordinary(kent, "Ford", 12_000)]) }
    _ = plan(ann, [ordinary(rail, "Arch", 12_000)])
    finish_jobs()

    correct(kent)
    expect readdress(kent, "kent", was_wrong: true).status() == 400
    expect summary_of(ann, 1) == "waiting at 2: Ford waiting"
    expect summary_of(bob, 2) == "waiting at 2: Ford waiting"
    expect summary_of(ann, 3) == "waiting at 1: Arch waiting"
    finish_jobs()
    expect mails_to("kent").map(mail => mail.header("subject")).sorted() == [
      "Consent requested: movement 1, route version 2",
      "Consent requested: movement 2, route version 2",
    ]
  })
}

test "a request that's queued or on its way reaches the right address once, and only there counts" {
  with_server(() => {
    (ann, kent) = (add_planner("ann"), register_owner("typo"))
    set_peer("smtp", each(:down, :status(550), :drop, :slow(10s)), optional: true)
    _ = plan(ann, [ordinary(kent, "Ford", 10)])
    wait(each(0s, 5s))
    correct(kent)
    set_peer("smtp", :ok)
    skip(6m)
    finish_jobs()

    expect mails_to("kent").size == 1
    for mail in mails_to("typo") { expect is_dead(link_in(mail)) }
    expect answer(link_in(mail_to("kent", 1)), "Ford=yes").contains("consent recorded")
  })
}

test "a request that was never tried at the wrong address goes as it is" {
  with_server(() => {
    (ann, kent) = (add_planner("ann"), register_owner("gone"))
    set_peer("smtp", :status(550))
    _ = plan(ann, [ordinary(kent, "Ford", 10)])
    wait(5s)
    _ = readdress(kent, "typo", was_wrong: false)
    correct(kent)
    set_peer("smtp", :ok)
    skip(6m)
    finish_jobs()
    expect mails_to("kent").size == 1 and summary_of(ann) == "waiting at 1: Ford waiting"
  })
}

test "a correction goes by the mailbox, whenever it was on file, and only for that owner" {
  with_server(() => {
    (ann, kent, rail) = (add_planner("ann"), register_owner("Typo"), register_owner("typo"))
    route = [ordinary(kent, "Mill", 10), ordinary(rail, "Arch", 10)]
    _ = plan(ann, route)
    finish_jobs()
    _ = readdress(kent, "depot", was_wrong: false)
    _ = reroute(ann, 1, route + [ordinary(kent, "Ford", 10)])
    finish_jobs()
    skip(120h)
    _ = readdress(kent, "TYPO", was_wrong: false)
    correct(kent)
    expect summary_of(ann) == "waiting at 3: Mill waiting, Arch silence, Ford silence"
  })
}

test "a reply that races a correction is either refused or undone" {
  set_time_limit(5m)
  with_server(() => {
    (ann, kent) = (add_planner("ann"), register_owner("kent"))
    _ = plan(ann, [critical_mill])
    _ = answer(link_in(mail_to("kent", 1)), "Mill=yes")
    _ = readdress(kent, "typo", was_wrong: false)
    _ = reroute(ann, 1, [critical_mill, critical(kent, "Ford", 10)])
    wrong = link_in(mail_to("typo", 1))
    (receipt, _) = simulate(
      only: [],
      () => tasks.all(() => answer(wrong, "Mill=no&Ford=yes"), () => correct(kent)),
    )

    listed = bridges_in(mail_to("kent", 2))
    if receipt.status() == 404 {
      expect summary_of(ann) == "waiting at 3: Mill yes, Ford waiting" and listed.size == 1
    } else {
      expect summary_of(ann) == "blocked at 3: Mill no, Ford waiting" and listed.size == 2
    }
  })
}

test "a correction that races a new route, its mail and itself leaves one live request" {
  set_time_limit(5m)
  with_server(() => {
    (ann, kent) = (add_planner("ann"), register_owner("typo"))
    _ = plan(ann, [])
    finish_jobs()
    delay = each(0ms, 1ms, 500ms)
    (_, statuses) = simulate(
      only: [],
      () => tasks.all(
        () => reroute(ann, 1, [ordinary(kent, "Ford", 10)]),
        () => {
          wait(delay)
          tasks.map_index(2, _ => readdress(kent, "kent", was_wrong: true).status())
        },
      ),
    )

    expect statuses.sorted() == [200, 400]
    finish_jobs()
    expect mails_to("kent").size == 1
    for mail in mails_to("typo") { expect is_dead(link_in(mail)) }
    expect answer(link_in(mail_to("kent", 1)), "Ford=yes").contains("consent recorded")
  })
}

test "no request sets out for the wrong address while a long correction is under way" {
  with_server(() => {
    (ann, kent) = (add_planner("ann"), register_owner("typo"))
    route = [ordinary(kent, "Ford", 10)]
    for _ in 0..20 { _ = plan(ann, route) }
    finish_jobs()
    set_peer("sql", :slow(50ms))
    _ = tasks.all(
      () => correct(kent),
      () => {
        wait(1s)
        plan(ann, route)
      },
    )

    set_peer("sql", :ok)
    finish_jobs()
    expect mails_to("typo").size == 20 and mails_to("kent").size == 21
  })
}

test "a correction that takes longer than other calls may is still made" {
  with_server(() => {
    (ann, kent) = (add_planner("ann"), register_owner("typo"))
    for _ in 0..20 { _ = plan(ann, [ordinary(kent, "Ford", 10)]) }
    finish_jobs()
    began = Clock.monotonic()
    set_peer("sql", :slow(500ms))
    correct(kent)
    set_peer("sql", :ok)
    expect Clock.monotonic() - began > 30s
    expect summary_of(ann, 20) == "waiting at 2: Ford waiting"
  })
}

test "whatever fails, a correction and its retry reach every movement once" {
  set_time_limit(5m)
  with_server(() => {
    (ann, kent) = (add_planner("ann"), register_owner("typo"))
    for number in 1..=2 {
      _ = plan(ann, [critical(kent, "Mill", 10)])
      _ = answer(link_in(mail_to("typo", number)), "Mill=yes")
    }

    finish_jobs()
    simulate(() => {
      _ = readdress(kent, "kent", was_wrong: true)
      wait(1s)
    })

    is_saved = ann.get("/owners").text_at("items.0.email") == "kent@example.com"
    expect readdress(kent, "kent", was_wrong: true).status() == if is_saved { 400 } else { 200 }
    for id in 1..=2 { expect summary_of(ann, id) == "waiting at 2: Mill waiting" }
    finish_jobs()
    expect distinct_mails_to("kent").size == 2
    for mail in mails_to("typo") { expect is_dead(link_in(mail)) }
  })
}

test "staff get the same reply, whether or not a correction changes any movement" {
  with_server(() => {
    (ann, kent) = (add_planner("ann"), register_owner("typo"))
    if each(false, true) { _ = plan(ann, [ordinary(kent, "Ford", 10)]) }
    finish_jobs()
    expect readdress(kent, "kent", was_wrong: true).body
      == `{"id":1,"name":"Owner 1","kind":"county","email":"kent@example.com"}`
    expect admin().get("/movements").int_at("items.size") == 0
  })
}

test "a correction brings back an expired movement's refusal, and nobody is asked until it's revived" {
  with_server(() => {
    (ann, kent) = (add_planner("ann"), register_owner("kent"))
    route = [ordinary(kent, "Ford", 12_000)]
    _ = plan(ann, route, window: days(10, 20))
    _ = answer(link_in(mail_to("kent", 1)), "Ford=no")
    finish_jobs()
    _ = readdress(kent, "typo", was_wrong: false)
    _ = reschedule(ann, 1, route, days(10, 12))
    wrong = link_in(mail_to("typo", 1))
    _ = answer(wrong, "Ford=yes")
    expect summary_of(ann) == "cleared at 2: Ford yes"
    finish_jobs()
    reports = mails_to("ann").size
    move_to(day(12))
    expect summary_of(ann) == "expired at 2: Ford yes"

    correct(kent)
    expect summary_of(ann) == "expired at 2: Ford no" and is_dead(wrong)
    finish_jobs()
    expect mails_to("kent").size == 1 and mails_to("ann").size == reports

    move_to(day(13))
    _ = reschedule(ann, 1, route, days(14, 16))
    expect summary_of(ann) == "blocked at 3: Ford no"
    finish_jobs()
    expect mails_to("kent").size == 2 and mails_to("typo").size == 1
  })
}

test "a correction voids an expired movement's yes, silence and deadline, and makes no version" {
  with_server(() => {
    (ann, kent) = (add_planner("ann"), register_owner("typo"))
    _ = plan(ann, [critical(kent, "Mill", 10), ordinary(kent, "Ford", 10)], window: days(1, 8))
    _ = answer(link_in(mail_to("typo", 1)), "Mill=yes")
    skip(120h)
    move_to(day(8))
    expect summary_of(ann) == "expired at 1: Mill yes, Ford silence"

    correct(kent)
    finish_jobs()
    expect summary_of(ann) == "expired at 1: Mill waiting, Ford waiting"
    expect ann.get("/movements/1").json_at("route.1.reply_by") == "null"
    expect mails_to("kent").is_empty()
  })
}
