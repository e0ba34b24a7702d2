import keys
import server/scenarios { anonymous }
import ./scene { add_planner, admin, test_keys, with_server }

with scenarios
with Keys, keys.KeyChecks = test_keys()

test "only staff hand out tokens, and a new token ends the last one" {
  with_server(() => {
    ann = add_planner("ann")
    expect ann.get("/owners").status() == 200 and anonymous().get("/owners").status() == 401
    expect ann.post("/accounts/2/token", "").status() == 403
    expect admin().post("/accounts/2/token", "").status() == 201
    expect ann.get("/owners").status() == 401
  })
}
