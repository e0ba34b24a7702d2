// Helpers for tests that run the real server beside an empty database, on a simulated network and
// clock.
import json
import keys { FakeKeys }
import sql
import server/db { Schema }
import server/scenarios {
  Checkpoint, OutgoingCall, Reply, TestClient, anonymous, as_user, becomes_true, mail_relay_address,
  move_clock, wait,
}
import server/test_db
import ./database
import ./letters
import ./main
import ./route { Crossing }
import ./sample { days }
import ./window { Window }

const admin_token: Str = "the admin's token for tests"

// The test database accepts any client, so its password is empty.
pub fn test_keys() -> FakeKeys {
  FakeKeys.with_keys([("DATABASE_URL", "".bytes), ("ADMIN_TOKEN", admin_token.bytes)])
}

const public_url: Str = "https://consents.example.com"

pub fn with_server(scene: fn()) { with_upgraded_server(database.Migrations.steps, [], scene) }

// The database starts with just those migrations and rows, and the server runs the rest.
pub fn with_upgraded_server(migrations: [db.Step], inserts: [Sql], scene: fn()) {
  relay = "SMTP={mail_relay_address("smtp")}"
  settings = [
    relay[..],
    "MAIL_FROM=consents@example.com",
    "PUBLIC_URL=https://consents.example.com",
  ]
  test_db.run(main.main, migrations, settings: settings, inserts: inserts, scene)
}

fn with_token(name: Str, token: Str) -> TestClient {
  as_user(name).with_header("authorization", "Bearer {token}")
}

pub fn admin() -> TestClient { with_token("admin", admin_token) }

pub fn add_planner(name: Str) -> TestClient {
  body = json.object()
    .text("name", name)
    .text("role", "planner")
    .text("email", "{name}@example.com")
    .finish()
  id = admin().post("/accounts", body).int_at("id")
  with_token(name, admin().post("/accounts/{id}/token", "").text_at("token"))
}

pub fn owner_json(name: Str, email: Str, kind: Str = "county") -> Text {
  json.object().text("name", name).text("kind", kind).text("email", email).finish()
}

pub fn register_owner(name: Str, kind: Str = "county") -> Int {
  admin().post("/owners", owner_json(name, "{name}@example.com", kind)).int_at("id")
}

// Registers Kent and the railway, and returns their planner.
pub fn ann_with_owners() -> TestClient {
  _ = register_owner("kent")
  _ = register_owner("rail", "railway")
  add_planner("ann")
}

// Gives the owner the address that `mails_to(to)` reads.
pub fn readdress(owner_id: Int, to: Str, was_wrong: Bool) -> Reply {
  body = json.object()
    .text("name", "Owner {owner_id}")
    .text("kind", "county")
    .text("email", "{to}@example.com")
    .put("old_email_was_wrong", was_wrong)
    .finish()
  admin().put("/owners/{owner_id}", body)
}

// The default window is too far off for a test to reach by chance.
pub fn plan(
  planner: TestClient,
  route: List<Crossing>,
  description: Str = "A boiler",
  window: Window = days(500, 510),
) -> Reply {
  body = json.object().put("description", description).put("route", route).put("window", window)
  planner.post("/movements", body.finish())
}

pub fn reroute(planner: TestClient, id: Int, route: List<Crossing>) -> Reply {
  planner.put("/movements/{id}/route", json.object().put("route", route).finish())
}

pub fn reschedule(planner: TestClient, id: Int, route: List<Crossing>, window: Window) -> Reply {
  planner.put(
    "/movements/{id}/route",
    json.object().put("route", route).put("window", window).finish(),
  )
}

pub fn cancel(planner: TestClient, id: Int = 1) -> Reply {
  planner.post("/movements/{id}/cancel", "")
}

// Waits until every queued mail has been sent or dropped.
pub fn finish_jobs(limit: Duration = 20m) {
  expect becomes_true(limit, () => test_db.rows("select id from st_jobs").is_empty())
}

pub fn mails_to(name: Str) -> List<OutgoingCall> {
  Checkpoint {}.outgoing_calls("MAIL {name}@example.com")
}

// Waits for all mail to go, and returns how many Kent and the railway have had.
pub fn owners_mail() -> (Int, Int) {
  finish_jobs()
  (mails_to("kent").size, mails_to("rail").size)
}

// Returns someone's mails, without the copies that are sent when a relay's confirmation is lost.
pub fn distinct_mails_to(name: Str) -> List<OutgoingCall> {
  var by_id = Map<Text, OutgoingCall>()
  for mail in mails_to(name) {
    expect by_id.get_or_insert(mail.header("message-id"), mail).body == mail.body
  }

  by_id.values()
}

// Waits for someone's first mail, or second and so on, and for the server to save that it has gone.
pub fn mail_to(name: Str, number: Int) -> OutgoingCall {
  expect becomes_true(15m, () => mails_to(name).size >= number)
  wait(100ms)
  copy mails_to(name)[number - 1]
}

// Returns the path of the mail's link.
pub fn link_in(mail: OutgoingCall) -> Text {
  mail.body.lines().filter_map(line => line.strip_prefix(public_url)).first()
    else panic("the mail has no link")
}

// Returns the bridges that a request lists, each as in "Mill: axle load 12,000 kg".
pub fn bridges_in(mail: OutgoingCall) -> List<Text> {
  mail.body.lines().filter_map(line => line.strip_prefix("- ")).map(line => Text(line.cut('.').0))
}

// Returns whether a mail, or the top of a page, gives the window as the movement's dates.
pub fn shows_dates(body: Str, window: Window) -> Bool {
  body.contains("Dates: {letters.dates(window)}")
}

// Returns the lines of text under the page's last heading, or none if it has no such section. Those
// of its list begin with their numbers, as in "1. Mill: 12,000 kg, consented". Every foot has to
// end by saying that it isn't the whole route, and that line is left out.
pub fn foot_of(link: Str) -> List<Text>? {
  shown = anonymous().get(link)
  expect shown.status() == 200
  foot = try shown.body.cut_text("<h2>The route as it stands</h2>").1
  var lines = List<Text>(), number = 0
  for piece in foot.split('<') {
    (tag, text) = piece.cut('>')
    match tag.trim() {
      "p" => lines.push(text else "")
      "li" => {
        number += 1
        lines.push("{number}. {text else ""}")
      }
      other => expect other is "" | "/p" | "ol" | "/li" | "/ol" | "/section" | "/html"
    }
  }

  expect lines.pop() == "Only your own bridges are listed."
  lines
}

pub fn answer(link: Str, form: Str) -> Reply { anonymous().post(link, form, :form) }

pub fn status_of(planner: TestClient, id: Int = 1) -> Text {
  planner.get("/movements/{id}").text_at("status")
}

// Returns what the planner sees, as in "blocked at 2: Mill yes, Ford no".
pub fn summary_of(planner: TestClient, id: Int = 1) -> Text {
  shown = planner.get("/movements/{id}")
  steps = List.filled_by(shown.int_at("route.size"), at => {
    "{shown.text_at("route.{at}.bridge")} {shown.text_at("route.{at}.answer")}"
  })

  "{shown.text_at("status")} at {shown.int_at("version")}: {steps.join(", ")}"
}

// Moves the date on to just that time.
pub fn move_to(time: Moment) { move_clock(time - Clock.now()) }

// Moves the date on, and gives the server's jobs time to notice.
pub fn skip(time: Duration) {
  move_clock(time)
  wait(3s)
}
