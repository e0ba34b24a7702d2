// Tests of the whole service, under faults and against a nosy planner.
import keys
import tasks
import server/access_test { Customer }
import server/scenarios { TestClient, anonymous, becomes_true, checkpoint, kill, start, wait }
import server/test_db
import ./route { Crossing }
import ./sample { critical, ordinary }
import ./scene {
  add_planner, admin, answer, distinct_mails_to, finish_jobs, link_in, mail_to, mails_to, plan,
  readdress, register_owner, reroute, skip, status_of, test_keys, with_server,
}

with scenarios
with Keys, keys.KeyChecks = test_keys()

test "whatever fails, an owner gets one request, and its link works" {
  set_time_limit(5m)
  with_server(() => {
    ann = add_planner("ann").with_header("idempotency-key", "first")
    route = [critical(register_owner("kent"), "Mill", 10)]
    simulate(() => {
      _ = plan(ann, route)
      wait(1s)
    })

    expect plan(ann, route).status() == 201
    finish_jobs()
    expect ann.get("/movements").int_at("items.size") == 1

    // If the relay's confirmation was lost, the same request is sent again.
    first = mail_to("kent", 1)
    for copy_sent in mails_to("kent") {
      expect copy_sent.header("message-id") == first.header("message-id")
      expect copy_sent.body == first.body
    }

    _ = answer(link_in(first), "Mill=yes")
    expect ann.get("/movements").text_at("items.0.status") == "cleared"
  })
}

// Clears a movement, and returns its planner and a route with two new loads for kent and none for
// rail. The planner's requests all have one idempotency key.
fn prepare_change() -> (TestClient, List<Crossing>) {
  (ann, kent, rail) = (add_planner("ann"), register_owner("kent"), register_owner("rail"))
  untouched = [ordinary(kent, "Mill", 10), critical(rail, "Arch", 10)]
  _ = plan(ann, untouched + [ordinary(kent, "Ford", 10)])
  _ = answer(link_in(mail_to("kent", 1)), "Mill=yes&Ford=yes")
  _ = answer(link_in(mail_to("rail", 1)), "Arch=yes")
  finish_jobs()
  (
    ann.with_header("idempotency-key", "change"),
    untouched + [ordinary(kent, "Ford", 11), critical(kent, "Weir", 10)],
  )
}

// Expects that change to have been made once, with one request whose link and deadline both work.
fn expect_one_change(ann: TestClient) {
  finish_jobs()
  expect ann.get("/movements/1").int_at("version") == 2
  expect mails_to("rail").size == 1 and distinct_mails_to("kent").size == 2
  request = copy distinct_mails_to("kent")[1]
  expect request.contains("- Ford:") and request.contains("- Weir:")
  expect not request.contains("Mill")

  _ = answer(link_in(request), "Weir=yes")
  skip(119h)
  expect status_of(ann) == "waiting"
  skip(1h)
  expect becomes_true(2m, () => status_of(ann) == "cleared")
}

test "whatever fails, a route change and its retry ask each affected owner once" {
  set_time_limit(5m)
  with_server(() => {
    (ann, route) = prepare_change()
    simulate(() => {
      _ = reroute(ann, 1, route)
      wait(1s)
    })

    expect reroute(ann, 1, route).body == `{"id":1,"version":2,"status":"waiting"}`
    expect_one_change(ann)
  })
}

test "a route change that races its own retry is made once" {
  set_time_limit(5m)
  with_server(() => {
    (ann, route) = prepare_change()
    replies = simulate(only: [], () => tasks.map_index(2, _ => reroute(ann, 1, route)))
    for reply in replies {
      expect reply.body == `{"id":1,"version":2,"status":"waiting"}`
    }

    expect_one_change(ann)
  })
}

test "a retry that arrives after a later change doesn't bring its route back" {
  with_server(() => {
    (ann, kent) = (add_planner("ann"), register_owner("kent"))
    (retrier, heavier) = (ann.with_header("idempotency-key", "2"), [ordinary(kent, "Mill", 11)])
    _ = plan(ann, [])
    _ = reroute(retrier, 1, heavier)
    _ = mail_to("kent", 1)
    _ = reroute(ann, 1, [])

    expect reroute(retrier, 1, heavier).int_at("version") == 2
    expect reroute(retrier, 1, [ordinary(kent, "Ford", 10)]).text_at("code") == "key_reused"
    finish_jobs()
    expect ann.get("/movements/1").int_at("version") == 3 and mails_to("kent").size == 1
  })
}

test "whatever fails as a deadline passes, a refusal that's confirmed has the last word" {
  set_time_limit(5m)
  with_server(() => {
    ann = add_planner("ann")
    _ = plan(ann, [ordinary(register_owner("kent"), "Mill", 10)])
    link = link_in(mail_to("kent", 1))
    receipt = simulate(() => {
      skip(120h)
      answer(link, "Mill=no")
    })

    if receipt.end is not :status(200) { expect answer(link, "Mill=no").status() == 200 }
    wait(1m, jumps: 10)
    finish_jobs()
    expect status_of(ann) == "blocked"
    expect mails_to("ann").last()?.header("subject") == "Blocked: movement 1, route version 1"
  })
}

test "the server doesn't start on settings that would spoil its requests" {
  with_server(() => {
    setting = each(
      "REPLY_PERIOD=0",
      "PUBLIC_URL=consents",
      "PUBLIC_URL=https://consents.example.com/?from=mail",
      "MAIL_FROM=nobody",
      "SMTP=relay",
      "SMTP=log",  // PUBLIC_URL is public here, and owners who aren't mailed would count as silent.
    )
    kill()
    since = checkpoint()
    start([setting])
    expect becomes_true(5s, () => since.exit_codes() == [2])
    expect since.was_logged(setting.cut('=').0)
  })
}

test "an owner can refuse by their link, even if HOSTS leaves out its name" {
  with_server(() => {
    start(["HOSTS=api.example.com"])
    ann = add_planner("ann")
    _ = plan(ann, [ordinary(register_owner("kent"), "Mill", 10)])
    link = link_in(mail_to("kent", 1))
    expect anonymous().with_host("consents.example.com").post(link, "Mill=no", :form).status()
      == 200
    expect status_of(ann) == "blocked"
  })
}

// Silence is only fair to an owner who could have refused.
test "on any address that it starts with, an owner's browser can open their link and refuse" {
  site = each("https://consents.example.com", "http://consents.example.com:8090")
  (ending, hosts) = (each("", "/", "?", "/?from=mail", "/#top"), each("", "api.example.com"))
  with_server(() => {
    kill()
    since = checkpoint()
    start(["PUBLIC_URL={site}{ending}", "HOSTS={hosts}"])
    wait(5s)
    if ending is not "" | "/" and since.exit_codes() == [2] { return }

    ann = add_planner("ann")
    _ = plan(ann, [ordinary(register_owner("kent"), "Mill", 10)])
    mail = mail_to("kent", 1)
    address = mail.body.lines().first_where(line => line.starts_with(site))
      else panic("the mail has no link")
    link = Url.raw_parts(address) else panic("the link isn't a URL")
    browser = anonymous().with_header("host", link.host_and_port)
    expect browser.get(link.target()).contains("Mill: axle load")
    expect browser.with_header("origin", site).post(link.target(), "Mill=no", :form).status() == 200
    expect status_of(ann) == "blocked"
  })
}

fn set_up_planner(name: Str) -> Customer {
  (planner, county) = (add_planner(name), "county{Random.below(1_000_000)}")
  owner_id = register_owner("old.{county}")
  _ = readdress(owner_id, county, was_wrong: true)
  for _ in 0..2 {
    id = plan(planner, [ordinary(owner_id, "Bridge of {name}", 10)], "Load of {name}").int_at("id")
    _ = reroute(planner, id, [ordinary(owner_id, "Bridge of {name}", 11)])
  }

  // The planner stands in for an owner here, so that the test has a link that works.
  finish_jobs()
  link = link_in(mails_to(county).last() else panic("the county has been mailed"))
  _ = planner.get(link)
  _ = planner.post(link, "Bridge+of+{name}=yes", :form)

  _ = planner.get("/movements?after={planner.get("/movements?limit=1").text_at("next")}")
  Customer {
    people: [planner],
    staff: [admin()],
    staff_only: ["/accounts/*", "POST PUT /owners/*"],
    never_changes: [
      ([planner], "select account::text from account"),
      ([planner], "select * from bridge_owner"),
    ],
  }
}

// This finds each route by itself, and fails if one planner can see or change another's data.
test "each route keeps planners apart" {
  set_time_limit(5m)
  access_test.run(
    with_server,
    set_up_planner,
    [
      :shared("/owners/*"),  // All planners use one list of owners.
      :shared_input("POST /movements", "owner_id"),
      :shared_input("PUT /movements/:id/route", "owner_id"),
      :shared_input("/replies/:token", "token"),  // A link works for whoever has it.
    ],
    read_rows: test_db.rows,
  )
}
