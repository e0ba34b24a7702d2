import keys
import server/scenarios { anonymous, kill, move_clock, set_peer, start, wait }
import ./sample { critical, critical_mill, days, mill, ordinary }
import ./scene {
  add_planner, ann_with_owners, answer, link_in, mail_to, mails_to, plan, register_owner, reroute,
  skip, status_of, summary_of, test_keys, with_server,
}

with scenarios
with Keys, keys.KeyChecks = test_keys()

test "silence clears a movement at its deadline, and a late refusal still blocks it" {
  with_server(() => {
    ann = add_planner("ann")
    _ = plan(ann, [ordinary(register_owner("kent"), "Mill", 10)])
    link = link_in(mail_to("kent", 1))
    expect anonymous().get(link).contains("Please reply by Sat, 06 Mar 2027 09:0")

    skip(120h - 1m)
    expect status_of(ann) == "waiting"
    skip(1m)
    expect status_of(ann) == "cleared"
    expect ann.get("/movements/1").text_at("route.0.answer") == "silence"
    expect anonymous().get(link).contains("The deadline passed with no reply")

    _ = answer(link, "Mill=no")
    expect status_of(ann) == "blocked"
  })
}

test "a deadline that passes while the server is off counts, but not for a critical bridge" {
  with_server(() => {
    (ann, rail) = (add_planner("ann"), register_owner("rail"))
    _ = plan(ann, [ordinary(rail, "Mill", 10), critical(rail, "Arch", 10)])
    link = link_in(mail_to("rail", 1))
    kill()
    move_clock(24h * 400)
    start([])
    wait(5s)

    shown = ann.get("/movements/1")
    expect shown.text_at("route.0.answer") == "silence" and shown.text_at("status") == "waiting"
    _ = answer(link, "Arch=yes")
    expect status_of(ann) == "cleared"
  })
}

test "a heavier load gets a new deadline, and the other bridges keep theirs" {
  with_server(() => {
    (ann, kent) = (add_planner("ann"), register_owner("kent"))
    _ = plan(ann, [ordinary(kent, "Mill", 10), ordinary(kent, "Ford", 10)])
    _ = mail_to("kent", 1)
    skip(96h)
    _ = reroute(ann, 1, [ordinary(kent, "Mill", 10), ordinary(kent, "Ford", 11)])
    _ = mail_to("kent", 2)

    skip(24h)
    shown = ann.get("/movements/1")
    expect shown.text_at("route.0.answer") == "silence" and shown.text_at("status") == "waiting"
    skip(96h)
    expect status_of(ann) == "cleared"
  })
}

test "an owner who was never mailed isn't silent" {
  with_server(() => {
    (ann, kent) = (add_planner("ann"), register_owner("kent"))
    set_peer("smtp", :status(550))
    _ = plan(ann, [ordinary(kent, "Mill", 10)])
    skip(24h * 30)
    expect status_of(ann) == "waiting"
  })
}

test "an owner has all of the operator's period, counted from when the relay accepts the mail" {
  with_server(() => {
    (ann, kent) = (add_planner("ann"), register_owner("kent"))
    kill()
    start(["REPLY_PERIOD=90m"])
    set_peer("smtp", :down)
    _ = plan(ann, [ordinary(kent, "Mill", 10)])
    skip(80m)
    set_peer("smtp", :ok)
    expect mail_to("kent", 1).contains("within 90 minutes")

    skip(89m)
    expect status_of(ann) == "waiting"
    skip(1m)
    expect status_of(ann) == "cleared"
  })
}

test "a mail that's on its way as the load rises starts no deadline for the heavier load" {
  with_server(() => {
    (ann, kent) = (add_planner("ann"), register_owner("kent"))
    set_peer("smtp", :slow(10s))
    _ = plan(ann, [ordinary(kent, "Mill", 10), ordinary(kent, "Ford", 10)])
    wait(5s)
    set_peer("smtp", :status(550))
    _ = reroute(ann, 1, [ordinary(kent, "Mill", 10), ordinary(kent, "Ford", 11)])
    wait(10s)

    skip(120h)
    shown = ann.get("/movements/1")
    expect shown.text_at("route.0.answer") == "silence" and shown.text_at("status") == "waiting"
    expect shown.json_at("route.1.reply_by") == "null"
  })
}

test "a request that's sent again after the period was shortened still gives the days that it named" {
  with_server(() => {
    (ann, kent) = (add_planner("ann"), register_owner("kent"))
    set_peer("smtp", :drop)  // It takes the mail, but doesn't confirm it.
    _ = plan(ann, [ordinary(kent, "Mill", 10)])
    expect mail_to("kent", 1).contains("within 5 days")
    kill()
    set_peer("smtp", :ok)
    start(["REPLY_PERIOD=1d"])
    _ = mail_to("kent", 2)

    skip(119h)
    expect status_of(ann) == "waiting"
  })
}

// A mailbox may keep any one of the copies, so each has to be true.
test "whatever happens between tries, the deadline is the one that every copy of a request named" {
  (first_hours, later_hours) = (each(2, 5), each(2, 5))
  (is_cut_off, is_rerouted) = (each(false, true), each(false, true))
  with_server(() => {
    (ann, kent) = (add_planner("ann"), register_owner("kent"))
    start(["REPLY_PERIOD={first_hours}h"])
    set_peer("smtp", if is_cut_off { :slow(5s) } else { :drop })
    _ = plan(ann, [ordinary(kent, "Mill", 10), ordinary(kent, "Ford", 10)])
    _ = mail_to("kent", 1)
    if is_rerouted { _ = reroute(ann, 1, [ordinary(kent, "Mill", 9)]) }
    kill()
    set_peer("smtp", :ok)
    start(["REPLY_PERIOD={later_hours}h"])
    _ = mail_to("kent", 2)
    for mail in mails_to("kent") { expect mail.contains("within {first_hours} hours") }

    skip(1h * first_hours - 1m)
    expect status_of(ann) == "waiting"
    skip(1m)
    expect status_of(ann) == "cleared"
  })
}

test "a critical bridge waits past its deadline, and gets a new one if it stops being critical" {
  with_server(() => {
    ann = ann_with_owners()
    _ = plan(ann, [critical_mill], window: days(30, 40))
    link = link_in(mail_to("kent", 1))
    skip(144h)
    expect summary_of(ann) == "waiting at 1: Mill waiting"
    shown = anonymous().get(link)
    expect shown.contains("Please reply by Sat, 06 Mar 2027 09:0")
    expect shown.contains(" GMT. This bridge is critical, so it needs your yes.")

    _ = reroute(ann, 1, [mill])
    expect mail_to("kent", 2).contains("If you don't reply in time, that counts as consent.")
    expect summary_of(ann) == "waiting at 2: Mill waiting"
    skip(144h)
    expect summary_of(ann) == "cleared at 2: Mill silence"
  })
}
