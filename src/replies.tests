import keys
import tasks
import server/scenarios { anonymous, checkpoint }
import server/test_db
import ./sample { critical, ordinary }
import ./scene {
  add_planner, answer, bridges_in, finish_jobs, link_in, mail_to, mails_to, plan, register_owner,
  reroute, skip, status_of, summary_of, test_keys, with_server,
}

with scenarios
with Keys, keys.KeyChecks = test_keys()

test "owners clear a movement by their links, and a refusal blocks it" {
  with_server(() => {
    (ann, kent, rail) = (add_planner("ann"), register_owner("kent"), register_owner("rail"))
    _ = plan(ann, [ordinary(kent, "Mill Lane", 10), critical(rail, "Arch", 10)])
    (kents, rails) = (link_in(mail_to("kent", 1)), link_in(mail_to("rail", 1)))

    expect answer(kents, "Mill+Lane=yes").contains("Mill Lane: consent recorded")
    expect anonymous().get(kents).contains("You have consented")
    expect status_of(ann) == "waiting"
    _ = answer(rails, "Arch=yes")
    expect status_of(ann) == "cleared"
    expect ann.get("/movements/1").is_time_near("route.1.answered_at", 0s)

    expect answer(kents, "Mill+Lane=no").contains("Mill Lane: refusal recorded")
    expect status_of(ann) == "blocked"
    expect anonymous().get(kents).contains("A refusal of this bridge is on file")
  })
}

test "a link shows and answers only its owner's bridges, on its own movement" {
  with_server(() => {
    (ann, kent, rail) = (add_planner("ann"), register_owner("kent"), register_owner("rail"))
    _ = plan(ann, [ordinary(kent, "<b>Mill</b>", 10), critical(rail, "Arch", 10)])
    link = link_in(mail_to("kent", 1))
    _ = plan(ann, [ordinary(kent, "Ford", 10)])

    shown = anonymous().get(link)
    expect shown.body.contains("&lt;b&gt;Mill") and not shown.body.contains("<b>")
    expect not shown.contains("Arch") and not shown.contains("Ford")
    expect shown.header("cache-control").contains("no-store")

    expect answer(link, "Arch=no&Ford=no").body.count("not recorded") == 2
    expect status_of(ann, 1) == "waiting" and status_of(ann, 2) == "waiting"
  })
}

test "a wrong link, a bad form or just opening the link changes nothing" {
  with_server(() => {
    ann = add_planner("ann")
    _ = plan(ann, [ordinary(register_owner("kent"), "Mill", 10)])
    link = link_in(mail_to("kent", 1))
    expect anonymous().get("{link}0").status() == 404
    expect answer("{link}0", "Mill=yes").status() == 404
    expect anonymous().get("{link}?Mill=yes").status() == 200
    expect answer(link, "").contains("You chose no answers")
    for form in ["Mill=maybe", "Mill=no&Mill=yes", "Mill=yes{"&".repeat(500)}"] {
      expect answer(link, form).status() == 400
    }

    expect status_of(ann) == "waiting"
  })
}

test "after a change, an old link answers for the bridges that it didn't touch" {
  with_server(() => {
    (ann, kent) = (add_planner("ann"), register_owner("kent"))
    _ = plan(ann, [ordinary(kent, "Mill", 10), ordinary(kent, "Ford", 10)])
    first = link_in(mail_to("kent", 1))
    _ = reroute(ann, 1, [ordinary(kent, "Mill", 10), ordinary(kent, "Ford", 11)])

    receipt = answer(first, "Mill=yes&Ford=yes")
    expect receipt.contains("Mill: consent recorded") and receipt.contains("Ford: <strong>not rec")
    expect status_of(ann) == "waiting"
    _ = answer(link_in(mail_to("kent", 2)), "Ford=yes")
    expect status_of(ann) == "cleared"

    _ = reroute(ann, 1, [ordinary(kent, "Ford", 11)])
    expect status_of(ann) == "cleared"
    expect anonymous().get(first).contains("no bridges left")
  })
}

test "replies that race each other and a heavier route lose nothing, and clear nothing" {
  with_server(() => {
    (ann, kent, rail) = (add_planner("ann"), register_owner("kent"), register_owner("rail"))
    _ = plan(ann, [ordinary(kent, "Mill", 10), critical(rail, "Arch", 10)])
    (kents, rails) = (link_in(mail_to("kent", 1)), link_in(mail_to("rail", 1)))
    _ = simulate(
      only: [],
      () => tasks.all(
        () => answer(kents, "Mill=yes"),
        () => answer(rails, "Arch=yes"),
        () => reroute(ann, 1, [ordinary(kent, "Mill", 10), critical(rail, "Arch", 11)]),
      ),
    )

    shown = ann.get("/movements/1")
    expect shown.text_at("route.0.answer") == "yes" and shown.text_at("route.1.answer") == "waiting"
    expect shown.text_at("status") == "waiting"
  })
}

test "a link's token isn't logged, or kept once its mail has gone" {
  with_server(() => {
    since = checkpoint()
    _ = plan(add_planner("ann"), [ordinary(register_owner("kent"), "Mill", 10)])
    link = link_in(mail_to("kent", 1))
    _ = anonymous().get(link)
    _ = answer(link, "Mill=maybe")
    _ = answer(link, "Mill=yes")
    expect not since.was_logged(link.trim_prefix("/replies/"))
    expect test_db.rows("select id from st_jobs where queue = 'requests'").is_empty()
  })
}

test "a yes to an old, heavier load isn't called recorded because a lighter one has a yes" {
  with_server(() => {
    (ann, kent) = (add_planner("ann"), register_owner("kent"))
    _ = plan(ann, [critical(kent, "Mill", 20)])
    heavier = link_in(mail_to("kent", 1))
    _ = answer(heavier, "Mill=no")
    _ = reroute(ann, 1, [critical(kent, "Mill", 10)])
    _ = answer(link_in(mail_to("kent", 2)), "Mill=yes")

    expect answer(heavier, "Mill=yes").contains("Mill: <strong>not recorded")
    expect reroute(ann, 1, [critical(kent, "Mill", 20)]).text_at("status") == "waiting"
  })
}

test "an owner who refuses a load that has since got lighter is asked about the present one" {
  with_server(() => {
    (ann, kent, rail) = (add_planner("ann"), register_owner("kent"), register_owner("rail"))
    ford = ordinary(kent, "Ford", 12_000)
    _ = plan(ann, [ordinary(rail, "Arch", 120_000), ford])
    finish_jobs()
    first = link_in(mail_to("rail", 1))
    fords_deadline = ann.get("/movements/1").text_at("route.1.reply_by")
    _ = reroute(ann, 1, [ordinary(rail, "Arch", 12_000), ford])
    finish_jobs()
    expect mails_to("rail").size == 1

    expect answer(first, "Arch=no").contains("Arch: refusal recorded")
    expect summary_of(ann) == "blocked at 3: Arch no, Ford waiting"
    request = mail_to("rail", 2)
    expect bridges_in(request) == ["Arch: axle load 12,000 kg"]
    expect mail_to("ann", 1).header("subject") == "Blocked: movement 1, route version 3"
    expect ann.get("/movements/1").text_at("route.1.reply_by") == fords_deadline

    expect answer(first, "Arch=yes").contains("Arch: <strong>not recorded")
    for link in [first, link_in(request)] { _ = answer(link, "Arch=no") }
    finish_jobs()
    expect summary_of(ann) == "blocked at 3: Arch no, Ford waiting"
    expect mails_to("rail").size == 2 and mails_to("kent").size == 1 and mails_to("ann").size == 1

    _ = answer(link_in(request), "Arch=yes")
    expect summary_of(ann) == "waiting at 3: Arch yes, Ford waiting"
  })
}

test "one reply that refuses several outdated loads makes one version and one request" {
  with_server(() => {
    (ann, kent) = (add_planner("ann"), register_owner("kent"))
    weir = ordinary(kent, "Weir", 12_000)
    _ = plan(ann, [ordinary(kent, "Mill", 12_000), ordinary(kent, "Ford", 12_000), weir])
    link = link_in(mail_to("kent", 1))
    _ = reroute(ann, 1, [ordinary(kent, "Mill", 8_000), ordinary(kent, "Ford", 9_000), weir])

    _ = answer(link, "Mill=no&Ford=no&Weir=no")
    expect summary_of(ann) == "blocked at 3: Mill no, Ford no, Weir no"
    expect bridges_in(mail_to("kent", 2))
      == ["Mill: axle load 8,000 kg", "Ford: axle load 9,000 kg"]
    skip(121h)
    expect summary_of(ann) == "blocked at 3: Mill no, Ford no, Weir no"
    expect mails_to("kent").size == 2
  })
}

test "refusals that race each other and a lighter load lead to one request about it" {
  set_time_limit(5m)
  with_server(() => {
    (ann, rail) = (add_planner("ann"), register_owner("rail"))
    _ = plan(ann, [ordinary(rail, "Arch", 120)])
    link = link_in(mail_to("rail", 1))
    _ = simulate(
      only: [],
      () => tasks.all(
        () => answer(link, "Arch=no"),
        () => reroute(ann, 1, [ordinary(rail, "Arch", 12)]),
        () => answer(link, "Arch=no"),
      ),
    )

    finish_jobs()
    expect status_of(ann) == "blocked" and mails_to("rail").size == 2
    expect bridges_in(mail_to("rail", 2)) == ["Arch: axle load 12 kg"]
  })
}
