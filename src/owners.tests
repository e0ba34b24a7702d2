import keys
import server/scenarios
import ./scene { register_owner, add_planner, admin, owner_json, test_keys, with_server }

with scenarios
with Keys, keys.KeyChecks = test_keys()

test "staff keep the list of owners, and planners only read it" {
  with_server(() => {
    (ann, kent) = (add_planner("ann"), register_owner("kent"))
    expect ann.post("/owners", owner_json("essex", "ann@example.com")).status() == 403
    expect ann.put("/owners/{kent}", owner_json("kent", "ann@example.com")).status() == 403
    expect admin().put("/owners/{kent}", owner_json("kent", "new@example.com")).status() == 200
    expect ann.get("/owners").text_at("items.0.email") == "new@example.com"
  })
}

test "an owner needs a name of its own, a kind and a real address" {
  with_server(() => {
    _ = register_owner("kent")
    expect admin().post("/owners", owner_json("kent", "a@example.com")).status() == 409
    expect admin().post("/owners", owner_json("essex", "a@example.com", "canal")).status() == 400
    expect admin().post("/owners", owner_json("essex", "a@example.com, b@c.com")).status() == 400
    expect admin().put("/owners/99", owner_json("essex", "a@example.com")).status() == 404
  })
}
