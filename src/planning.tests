import json
import keys
import tasks
import server/scenarios { kill, start }
import ./sample { critical, day, days, mill, ordinary }
import ./scene {
  add_planner, admin, ann_with_owners, cancel, mail_to, move_to, owners_mail, plan, register_owner,
  reroute, test_keys, with_server,
}
import ./window { Window }

with scenarios
with Keys, keys.KeyChecks = test_keys()

test "a movement keeps its route in order, through changes and restarts" {
  with_server(() => {
    (ann, kent, rail) = (add_planner("ann"), register_owner("kent"), register_owner("rail"))
    id = plan(ann, [ordinary(kent, "Mill", 10), critical(rail, "Arch", 10)]).int_at("id")
    changed = reroute(ann, id, [critical(rail, "Arch", 9), ordinary(kent, "Ford", 10)])
    expect changed.body == `{"id":1,"version":2,"status":"waiting"}`

    kill()
    start([])
    shown = ann.get("/movements/{id}")
    expect shown.int_at("route.size") == 2 and shown.text_at("route.0.bridge") == "Arch"
    expect shown.int_at("route.0.axle_load_kg") == 9
    expect shown.int_at("route.0.asked_in_version") == 1
    expect shown.int_at("route.1.asked_in_version") == 2
    expect ann.get("/movements").int_at("items.0.version") == 2
  })
}

test "a bad route is refused whole" {
  with_server(() => {
    (ann, kent) = (add_planner("ann"), register_owner("kent"))
    unknown = plan(ann, [ordinary(kent, "Mill", 10), ordinary(99, "Arch", 10)])
    expect unknown.status() == 400 and unknown.contains("route[1].owner_id")

    rest = "\"description\":\"Boiler\",\"window\":{json.encode(days(10, 20))}"
    for crossing in [
      `{"owner_id":1,"bridge":"Mill","axle_load_kg":0,"is_critical":false}`,
      `{"owner_id":1,"bridge":"Mill\nArch","axle_load_kg":1,"is_critical":false}`,
      `{"owner_id":1,"bridge":"Mill","axle_load_kg":1}`,
    ] {
      expect ann.post("/movements", "\{{rest},\"route\":[{crossing}]}").status() == 400
    }

    expect ann.post("/movements", "\{{rest}}").status() == 400
    expect ann.get("/movements").int_at("items.size") == 0
  })
}

test "only its planner sees or changes a movement" {
  with_server(() => {
    id = plan(add_planner("ann"), [ordinary(register_owner("kent"), "Mill", 10)]).int_at("id")
    for other in [add_planner("bo"), admin()] {
      expect other.get("/movements").int_at("items.size") == 0
      expect other.get("/movements/{id}").status() == 404
      expect reroute(other, id, []).status() == 404
      expect cancel(other, id).status() == 404
    }
  })
}

test "changes at the same time each get a version of their own" {
  with_server(() => {
    (ann, kent) = (add_planner("ann"), register_owner("kent"))
    id = plan(ann, []).int_at("id")
    versions =
      tasks.map_index(4, i => reroute(ann, id, [ordinary(kent, "B{i}", 10)]).int_at("version"))
    expect versions.sorted() == [2, 3, 4, 5]
  })
}

fn with_window(window: Str) -> Text {
  "\{\"description\":\"Boiler\",\"route\":[],\"window\":{window}}"
}

const bad_windows: List<Text> = [
  `{"starts_at":"2027-03-11T09:00:00Z","ends_at":"2027-03-11T09:00:00Z"}`,
  `{"starts_at":"2027-03-12T09:00:00Z","ends_at":"2027-03-11T09:00:00Z"}`,
  `{"starts_at":"2027-03-11T09:00:00Z","ends_at":"2027-04-11T09:00:01Z"}`,
  `{"starts_at":"2027-02-28T09:00:00Z","ends_at":"2027-03-01T08:59:00Z"}`,
  `{"starts_at":"2027-03-11T09:00:00","ends_at":"2027-03-21T09:00:00Z"}`,
  `{"starts_at":"2027-03-11T09:00:00Z","ends_at":"2027-03-21"}`,
  `{"starts_at":"0000-01-01T00:00:00Z","ends_at":"9999-12-31T23:59:59Z"}`,
  `{"starts_at":"2027-03-11T09:00:00Z"}`,
]

test "a new movement needs a window, and any that's sent has to be up to 31 days and not have ended" {
  with_server(() => {
    ann = add_planner("ann")
    expect ann.post("/movements", `{"description":"Boiler","route":[]}`).status() == 400
    for window in bad_windows + ["null"] {
      expect ann.post("/movements", with_window(window)).status() == 400
    }

    expect ann.get("/movements").int_at("items.size") == 0
    expect plan(ann, [], window: days(-1, 30)).status() == 201

    id = plan(ann, []).int_at("id")
    for window in bad_windows {
      expect ann.put("/movements/{id}/route", "\{\"route\":[],\"window\":{window}}").status() == 400
    }

    expect ann.get("/movements/{id}").int_at("version") == 1
  })
}

test "a window is shown in UTC, and stays when a route is sent without one" {
  (sent, shown) = each(
    (
      `{"starts_at":"2027-03-11T09:00:00+01:00","ends_at":"2027-03-21T09:00:00-05:30"}`,
      `{"starts_at":"2027-03-11T08:00:00.000Z","ends_at":"2027-03-21T14:30:00.000Z"}`,
    ),
    (
      `{"starts_at":"9999-12-31T00:00:00Z","ends_at":"9999-12-31T23:59:59.999999999Z"}`,
      `{"starts_at":"9999-12-31T00:00:00.000Z","ends_at":"9999-12-31T23:59:59.999999Z"}`,
    ),
  )

  with_server(() => {
    ann = add_planner("ann")
    expect ann.post("/movements", with_window(sent)).status() == 201
    expect reroute(ann, 1, []).status() == 200
    expect ann.get("/movements/1").json_at("window") == shown
    expect ann.get("/movements").json_at("items.0.window") == shown
  })
}

test "a window has to end by the year 9999 in UTC, and one that just does is mailed as it is" {
  with_server(() => {
    (ann, kent) = (add_planner("ann"), register_owner("kent"))
    _ = plan(ann, [])
    before = ann.get("/movements").body
    too_late = `{"starts_at":"9999-12-30T00:00:00Z","ends_at":"9999-12-31T23:59:59-23:00"}`
    expect ann.post("/movements", with_window(too_late)).status() == 400
    expect ann.put("/movements/1/route", "\{\"route\":[],\"window\":{too_late}}").status() == 400
    expect ann.get("/movements").body == before

    last = `{"starts_at":"9999-12-30T00:00:00Z","ends_at":"9999-12-31T23:59:59Z"}`
    expect plan(ann, [ordinary(kent, "Mill", 10)], window: json.decode<Window>(last)).status()
      == 201
    expect mail_to("kent", 1).contains("to Fri, 31 Dec 9999 23:59:59 UTC")
  })
}

fn mill_with_null_window() -> Text { "\{\"route\":[{json.encode(mill)}],\"window\":null}" }

test "a movement that's over refuses a route with its own code, unless an owner is unknown" {
  with_server(() => {
    ann = ann_with_owners()
    _ = plan(ann, [mill], window: days(1, 3))
    _ = mail_to("kent", 1)
    move_to(day(4))
    for code in ["expired", "cancelled"] {
      if code == "cancelled" { _ = cancel(ann) }
      replies = [
        reroute(ann, 1, [mill]),
        ann.put("/movements/1/route", mill_with_null_window()),
        reroute(ann, 1, [ordinary(99, "Mill", 12_000)]),
      ]

      expect replies.map(reply => "{reply.status()} {reply.text_at("code")}")
        == ["409 {code}", "409 {code}", "400 unknown_owner"]
    }
  })
}

test "an offset may be written short, and a null window keeps the present one" {
  with_server(() => {
    ann = ann_with_owners()
    body = json.object()
      .text("description", "A boiler")
      .put("route", [mill])
      .object(
        "window",
        json.object()
          .text("starts_at", "2030-05-03T09:00:00+01")
          .text("ends_at", "2030-05-10T18:00:00+0100"),
      )
    _ = ann.post("/movements", body.finish())
    expect mail_to("kent", 1)
      .contains("Dates: Fri, 03 May 2030 08:00:00 UTC to Fri, 10 May 2030 17:00:00 UTC")

    expect ann.put("/movements/1/route", mill_with_null_window()).int_at("version") == 2
    expect owners_mail() == (1, 0)
    expect ann.get("/movements/1").json_at("window")
      == `{"starts_at":"2030-05-03T08:00:00.000Z","ends_at":"2030-05-10T17:00:00.000Z"}`
  })
}
