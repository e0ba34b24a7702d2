import keys
import server/scenarios
import ./sample { critical_mill, days, ford, mill }
import ./scene {
  add_planner, admin, ann_with_owners, answer, bridges_in, finish_jobs, foot_of, link_in, mail_to,
  mails_to, owner_json, plan, readdress, register_owner, reroute, summary_of, test_keys,
  with_server,
}

with scenarios
with Keys, keys.KeyChecks = test_keys()

test "staff keep the list of owners, and planners only read it" {
  with_server(() => {
    (ann, kent) = (add_planner("ann"), register_owner("kent"))
    expect ann.post("/owners", owner_json("essex", "ann@example.com")).status() == 403
    expect ann.put("/owners/{kent}", owner_json("kent", "ann@example.com")).status() == 403
    expect readdress(kent, "new", was_wrong: false).status() == 200
    expect ann.get("/owners").text_at("items.0.email") == "new@example.com"
  })
}

test "an owner needs a name of its own, a kind and a real address" {
  with_server(() => {
    _ = register_owner("kent")
    expect admin().post("/owners", owner_json("kent", "a@example.com")).status() == 409
    expect admin().post("/owners", owner_json("essex", "a@example.com", "canal")).status() == 400
    expect admin().post("/owners", owner_json("essex", "a@example.com, b@c.com")).status() == 400
    expect admin().put("/owners/99", owner_json("essex", "a@example.com")).status() == 404
  })
}

test "a change of address has to say whether the old one was wrong, and a move asks nobody again" {
  with_server(() => {
    (ann, kent) = (add_planner("ann"), register_owner("kent"))
    _ = plan(ann, [critical_mill])
    link = link_in(mail_to("kent", 1))
    listed = ann.get("/owners").body
    for body in [
      `{"name":"Kent","kind":"railway","email":"new@example.com"}`,
      `{"name":"Kent","kind":"railway","email":"new@example.com","old_email_was_wrong":null}`,
      `{"name":"Kent","kind":"railway","email":"kent@example.com","old_email_was_wrong":true}`,
    ] {
      expect admin().put("/owners/{kent}", body).status() == 400
      expect ann.get("/owners").body == listed
    }

    expect admin().put("/owners/{kent}", owner_json("Kent", "kent@example.com")).status() == 200
    expect readdress(kent, "kent", was_wrong: false).status() == 200
    expect readdress(kent, "new", was_wrong: false).status() == 200
    finish_jobs()
    expect mails_to("kent").size == 1 and mails_to("new").is_empty()
    _ = answer(link, "Mill=yes")
    expect summary_of(ann) == "cleared at 1: Mill yes"
  })
}

test "an address that an owner has left still sees a later bridge, and can refuse it but not consent" {
  with_server(() => {
    ann = ann_with_owners()
    _ = plan(ann, [mill], window: days(30, 40))
    link = link_in(mail_to("kent", 1))
    _ = readdress(1, "depot", was_wrong: false)
    _ = reroute(ann, 1, [mill, ford])
    expect bridges_in(mail_to("depot", 1)) == ["Ford: axle load 12,000 kg"]

    expect foot_of(link) is some(lines) and lines.has("2. Ford: 12,000 kg, awaiting an answer")
    expect answer(link, "Ford=yes").contains("not recorded")
    expect answer(link, "Ford=no").contains("refusal recorded")
    expect summary_of(ann) == "blocked at 2: Mill waiting, Ford no"
  })
}
