// Tests of the whole service, under faults and against a nosy planner.
import keys
import server/access_test { Customer }
import server/scenarios { becomes_true, checkpoint, kill, start, wait }
import server/test_db
import ./sample { critical, ordinary }
import ./scene {
  add_planner, answer, link_in, mail_to, mails_to, plan, register_owner, reroute, skip, status_of,
  test_keys, with_server,
}

with scenarios
with Keys, keys.KeyChecks = test_keys()

fn finish_jobs() {
  expect becomes_true(20m, () => test_db.rows("select id from st_jobs").is_empty())
}

test "whatever fails, an owner gets one request, and its link works" {
  set_time_limit(5m)
  with_server(() => {
    ann = add_planner("ann").with_header("idempotency-key", "first")
    route = [critical(register_owner("kent"), "Mill", 10)]
    simulate(() => {
      _ = plan(ann, route)
      wait(1s)
    })

    expect plan(ann, route).status() == 201
    finish_jobs()
    expect ann.get("/movements").int_at("items.size") == 1

    // If the relay's confirmation was lost, the same request is sent again.
    first = mail_to("kent", 1)
    for copy_sent in mails_to("kent") {
      expect copy_sent.header("message-id") == first.header("message-id")
      expect copy_sent.body == first.body
    }

    _ = answer(link_in(first), "Mill=yes")
    expect ann.get("/movements").text_at("items.0.status") == "cleared"
  })
}

test "whatever fails as a deadline passes, a refusal that's confirmed has the last word" {
  set_time_limit(5m)
  with_server(() => {
    ann = add_planner("ann")
    _ = plan(ann, [ordinary(register_owner("kent"), "Mill", 10)])
    link = link_in(mail_to("kent", 1))
    receipt = simulate(() => {
      skip(120h)
      answer(link, "Mill=no")
    })

    if receipt.end is not :status(200) { expect answer(link, "Mill=no").status() == 200 }
    wait(1m, jumps: 10)
    finish_jobs()
    expect status_of(ann) == "blocked"
    expect mails_to("ann").last()?.header("subject") == "Blocked: movement 1, route version 1"
  })
}

test "the server doesn't start on settings that would spoil its requests" {
  with_server(() => {
    setting = each("REPLY_PERIOD=0", "PUBLIC_URL=consents", "MAIL_FROM=nobody", "SMTP=relay")
    kill()
    since = checkpoint()
    start([setting])
    expect becomes_true(5s, () => since.exit_codes() == [2])
    expect since.was_logged(setting.cut('=').0)
  })
}

fn set_up_planner(name: Str) -> Customer {
  (planner, owner_id) = (add_planner(name), register_owner("county{Random.below(1_000_000)}"))
  for _ in 0..2 {
    id = plan(planner, [ordinary(owner_id, "Bridge of {name}", 10)], "Load of {name}").int_at("id")
    _ = reroute(planner, id, [ordinary(owner_id, "Bridge of {name}", 11)])
  }

  _ = planner.get("/movements?after={planner.get("/movements?limit=1").text_at("next")}")
  Customer { people: [planner] }
}

// This finds each route by itself, and fails if one planner can see or change another's data.
test "each route keeps planners apart" {
  set_time_limit(5m)
  access_test.run(with_server, set_up_planner, [
    :shared("/owners/*"),  // All planners use one list of owners.
    :shared_input("POST /movements", "owner_id"),
    :shared_input("PUT /movements/:id/route", "owner_id"),
    :untested("/accounts/*"),  // Only staff can call these.
    :untested("/replies/*"),   // These are for owners, and replies.tests tries them.
  ])
}
