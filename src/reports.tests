import keys
import server/scenarios { set_peer, wait }
import ./sample { days, ordinary }
import ./scene {
  add_planner, admin, answer, finish_jobs, link_in, mail_to, mails_to, plan, register_owner,
  reroute, skip, test_keys, with_server,
}

with scenarios
with Keys, keys.KeyChecks = test_keys()

fn subjects_to(name: Str) -> List<Text> {
  finish_jobs(15m)
  mails_to(name).map(mail => mail.header("subject"))
}

test "a planner hears when a movement is cleared, and when it no longer is" {
  with_server(() => {
    (ann, kent) = (add_planner("ann"), register_owner("kent"))
    _ = plan(ann, [ordinary(kent, "Mill", 10)])
    link = link_in(mail_to("kent", 1))
    skip(120h)
    _ = answer(link, "Mill=yes")  // It was cleared already.
    _ = reroute(ann, 1, [ordinary(kent, "Mill", 9)])
    wait(2s)
    _ = reroute(ann, 1, [ordinary(kent, "Mill", 11)])
    _ = reroute(ann, 1, [ordinary(kent, "Mill", 12)])
    wait(2s)
    _ = answer(link, "Mill=no")

    expect subjects_to("ann") == [
      "Cleared: movement 1, route version 1",
      "Cleared: movement 1, route version 2",
      "Waiting for consent: movement 1, route version 3",
      "Blocked: movement 1, route version 4",
    ]
  })
}

test "a report that was held up isn't sent once it's untrue" {
  with_server(() => {
    (ann, kent) = (add_planner("ann"), register_owner("kent"))
    _ = plan(ann, [ordinary(kent, "Mill", 10)])
    link = link_in(mail_to("kent", 1))
    set_peer("smtp", :down)
    _ = answer(link, "Mill=yes")
    _ = answer(link, "Mill=no")
    _ = reroute(ann, 1, [])
    wait(2s)
    set_peer("smtp", :ok)
    expect subjects_to("ann") == ["Cleared: movement 1, route version 2"]
  })
}

test "staff set where an account's reports go, and one with no address gets none" {
  with_server(() => {
    ann = add_planner("ann")
    expect ann.put("/accounts/2/email", `{"email":"desk@example.com"}`).status() == 403
    expect admin().put("/accounts/2/email", `{"email":"desk@example.com"}`).status() == 204
    _ = plan(admin(), [])
    _ = plan(ann, [])
    expect subjects_to("desk") == ["Cleared: movement 2, route version 1"]
  })
}

test "a report shows the window" {
  with_server(() => {
    _ = plan(add_planner("ann"), [], window: days(10, 20))
    expect mail_to("ann", 1)
      .contains("Dates: Thu, 11 Mar 2027 09:00:00 UTC to Sun, 21 Mar 2027 09:00:00 UTC")
  })
}
