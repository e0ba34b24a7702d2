import json
import keys
import server/scenarios { anonymous, kill, move_clock, set_peer, start, wait }
import server/test_db
import ./sample { arch, critical, days, ford, mill, ordinary, weir }
import ./scene {
  add_planner, ann_with_owners, finish_jobs, link_in, mail_to, mails_to, plan, readdress,
  register_owner, reroute, test_keys, with_server,
}

with scenarios
with Keys, keys.KeyChecks = test_keys()

test "each owner gets one mail, which lists its own bridges" {
  with_server(() => {
    (ann, kent, rail) = (add_planner("ann"), register_owner("kent"), register_owner("rail"))
    _ = plan(ann, [
      ordinary(kent, "Mill", 12_000),
      ordinary(rail, "Arch", 9_000),
      critical(kent, "Ford", 12_500),
    ])

    request = mail_to("kent", 1)
    expect request.header("subject") == "Consent requested: movement 1, route version 1"
    expect request.contains("ann asks") and request.contains("Movement: A boiler")
    expect request.contains("- Mill: axle load 12,000 kg. If you don't reply in time, that counts")
    expect request.contains("- Ford: axle load 12,500 kg. This bridge is critical")
    expect request.contains("within 5 days") and not request.contains("Arch")
    expect link_in(request) != link_in(mail_to("rail", 1))

    wait(1m)
    expect mails_to("kent").size == 1 and mails_to("rail").size == 1
    expect ann.get("/movements/1").is_time_near("route.0.reply_by", 120h - 1m)
  })
}

test "a route change mails only the owners whose bridges it touches" {
  with_server(() => {
    ann = ann_with_owners()
    _ = plan(ann, [mill, arch, ford])
    _ = mail_to("kent", 1)
    _ = reroute(ann, 1, [arch, mill, ordinary(1, "Ford", 12_001), weir])

    second = mail_to("kent", 2)
    expect second.contains("- Ford:") and second.contains("- Weir:") and not second.contains("Mill")
    wait(1m)
    expect mails_to("kent").size == 2 and mails_to("rail").size == 1
  })
}

test "a request waits out a long outage, and its deadline starts when it's accepted" {
  with_server(() => {
    (ann, kent) = (add_planner("ann"), register_owner("kent"))
    set_peer("smtp", :down)
    _ = plan(ann, [ordinary(kent, "Mill", 10)])
    wait(5s)
    kill()
    move_clock(24h * 40)
    start([])
    wait(30s)
    expect ann.get("/movements/1").json_at("route.0.reply_by") == "null"

    set_peer("smtp", :ok)
    _ = mail_to("kent", 1)
    expect ann.get("/movements/1").is_time_near("route.0.reply_by", 120h)
  })
}

test "a request that the relay refuses goes to the corrected address" {
  with_server(() => {
    (ann, kent) = (add_planner("ann"), register_owner("typo"))
    set_peer("smtp", :status(550))
    _ = plan(ann, [ordinary(kent, "Mill", 10)])
    wait(10s)
    expect ann.get("/movements/1").json_at("route.0.reply_by") == "null"

    _ = readdress(kent, "kent", was_wrong: false)
    set_peer("smtp", :ok)
    expect mail_to("kent", 1).contains("- Mill:")
  })
}

test "a request that hasn't gone yet drops the bridges that a change took from it" {
  with_server(() => {
    ann = ann_with_owners()
    set_peer("smtp", :down)
    _ = plan(ann, [mill, ford, arch])
    _ = reroute(ann, 1, [mill])
    wait(1s)
    set_peer("smtp", :ok)

    expect not mail_to("kent", 1).contains("Ford")
    finish_jobs(5m)
    expect mails_to("rail").is_empty()
  })
}

test "a request that the first release queued without a period gets the operator's period" {
  saved = json.decode<Unsent>(`{"request_id":1,"token":"a"}`)
  expect saved.period(RequestSettings {
    public_url: "https://consents.example.com",
    reply_period: 2h,
  }) == 2h
}

test "each address that a request is tried at is saved, even if the relay never confirms it" {
  with_server(() => {
    (ann, kent) = (add_planner("ann"), register_owner("Typo"))
    set_peer("smtp", :drop)
    _ = plan(ann, [ordinary(kent, "Mill", 10)])
    wait(10s)
    _ = readdress(kent, "kent", was_wrong: false)
    set_peer("smtp", :ok)
    _ = mail_to("kent", 1)
    expect test_db.rows("select unnest(sent_to) from request")
      == [["typo@example.com"], ["kent@example.com"]]
  })
}

test "a request's mail and page show its window, and short notice leaves the whole reply period" {
  with_server(() => {
    (ann, kent) = (add_planner("ann"), register_owner("kent"))
    _ = plan(ann, [ordinary(kent, "Mill", 10)], window: days(1, 3))
    request = mail_to("kent", 1)
    dates = "Dates: Tue, 02 Mar 2027 09:00:00 UTC to Thu, 04 Mar 2027 09:00:00 UTC"
    expect request.contains(dates) and anonymous().get(link_in(request)).contains(dates)
    expect request.contains("within 5 days")
    expect ann.get("/movements/1").is_time_near("route.0.reply_by", 120h)
  })
}
