// Runs the server twice, with a difference in rail's part of a movement, and fails if kent can
// tell.
import keys
import server/scenarios { TestClient, as_user }
import server/two_worlds
import ./sample { arch, critical, ford, mill, ordinary }
import ./scene {
  add_planner, ann_with_owners, answer, link_in, mail_to, plan, register_owner, reroute, skip,
  test_keys, with_server,
}

with scenarios
with Keys, keys.KeyChecks = test_keys()

// An owner has no account. The header only tells this client from rail's, and the server ignores
// it.
fn kents_clerk() -> TestClient { as_user("kent").with_header("x-office", "kent") }

// Kent reads its page and answers, for its own bridges and by guessing at rail's.
fn pry(link: Str) {
  kent = kents_clerk()
  for form in ["", "Arch=yes&Span=yes", "Arch=no&Span=no", "Mill=no", "Mill=yes&Ford=yes"] {
    expect kent.get(link).contains("Mill: axle load")
    expect kent.post(link, form, :form).status() == 200
  }
}

test "an owner can't tell how another has answered" {
  set_time_limit(5m)
  other_form = each("", "Arch=yes&Mill=yes")
  two_worlds.run(with_server, worlds => {
    (ann, kent, rail) = (add_planner("ann"), register_owner("kent"), register_owner("rail"))
    _ = plan(ann, [
      ordinary(kent, "Mill", 10),
      critical(rail, "Arch", 10),
      ordinary(rail, "Mill", 10),
    ])
    (kents, rails) = (link_in(mail_to("kent", 1)), link_in(mail_to("rail", 1)))
    _ = worlds.secretly_either(
      owner: ann,
      outsiders: [kents_clerk()],
      () => answer(rails, "Arch=no&Mill=no"),
      () => answer(rails, other_form),
    )

    pry(kents)
    worlds.also_get([kents])
  })
}

test "an owner can't tell which bridges of another's are on the route" {
  set_time_limit(5m)
  two_worlds.run(with_server, worlds => {
    ann = ann_with_owners()
    _ = plan(ann, [mill, ford])
    link = link_in(mail_to("kent", 1))
    _ = worlds.secretly_either(
      owner: ann,
      outsiders: [kents_clerk()],
      () => reroute(ann, 1, [critical(2, "Ford", 99_000), mill, arch, ford]),
      () => reroute(ann, 1, [mill, ford]),
    )

    skip(120h)
    pry(link)
    worlds.also_get([link])
  })
}
