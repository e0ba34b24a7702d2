// The link in a request's mail. Opening it changes nothing, since mail scanners open links too.
import error
import markup
import sha256
import url
import server/auth
import server/db { Tx }
import server/http { Anyone }
import server/page
import server/rate
import server/row
import server/verbs { Verbs }
import ./access
import ./consent { Choice }
import ./movement { Movement, Reply }
import ./pages { OwnerView }
import ./parties { Parties }
import ./requests { SavedRequest }
import ./route
import ./store

pub fn add_routes(edit router: http.Router<Text>) {
  router.query("GET /replies/:token", show_request)
  router.change("POST /replies/:token", record_reply, key: :ignored)
}

data Link { planner: auth.Owner, saved: SavedRequest }

fn find_link(edit tx: Tx, token: Str) -> Link? {
  hash = sha256.sha256(token)
  planner = try access.planner_of_link(edit tx, hash)
  saved = tx.one<SavedRequest>("select * from {access.requests(planner)} where link_hash = {hash}")
  Link { planner, saved: try saved }
}

// Also keeps the link from being ended until the commit. So a correction of its address either
// comes first, or sees the reply and undoes it.
fn hold_link(edit tx: Tx, token: Str) -> Link? {
  link = try find_link(edit tx, token)
  _ = try tx.one<Int>("""
    select id from {access.requests(link.planner)}
    where id = {link.saved.id} and link_hash is not null for share
    """)

  link
}

fn show_request(_: Anyone, edit tx: Tx, token: Str) -> http.Response {
  link = find_link(edit tx, token) else return page.html(404, pages.unknown_link())
  page.html(200, pages.request(load_view(edit tx, link))).header("cache-control", "no-store")
}

// `tx` has to be a snapshot.
fn load_view(edit tx: Tx, link: Link) -> OwnerView {
  claim if succeeds {
    any store.load(_, _, id) returned current {
      id == link.saved.movement_id
        and any Clock.now() returned now {
          result == view_of(link.saved, current, result.asking.parties, now)
        }
    }
  }

  current = store.load(edit tx, link.planner, link.saved.movement_id)
  names = row.required(tx.one(parties.query(link.planner, link.saved.request.owner_id)))
  view_of(link.saved, current, names, Clock.now())
}

// privacy.stet's proof covers this and not its callers, so put any new logic here.
pub fn view_of(saved: SavedRequest, current: Movement, names: Parties, now: Moment) -> OwnerView {
  claim result.asking == saved.asking(current, names)
  claim result.ending == current.plan.status_at(now).ending()
  claim result.present_window == current.plan.window.value
  claim result.standings == current.standings_of(saved.request.owner_id)

  OwnerView {
    asking: saved.asking(current, names),
    ending: current.plan.status_at(now).ending(),
    present_window: current.plan.window.value,
    standings: current.standings_of(saved.request.owner_id),
  }
}

type Replies {}
Replies is http.Limit { rate = rate.Rate { name: "replies", n: 600, per: 1m } }

fn record_reply(_: Anyone<Replies>, edit tx: Tx, token: Str, form: http.Body) -> http.Response {
  // Unless the link is unknown, a receipt means that the store was given all of the form's choices.
  claim if succeeds {
    hold_link(_, token) returned none or any store.update(_, _, _, event) returned _ {
      event is :replied(reply) and any read_choices(sent) returned choices {
        sent == form.bytes and identical(choices, reply.choices)
      }
    }
  }

  Link { planner, saved } =
    hold_link(edit tx, token) else return page.html(404, pages.unknown_link())
  reply = Reply { request: saved.request, choices: read_choices(form.bytes), at: Clock.now() }
  changed = store.update(edit tx, planner, saved.movement_id, :replied(reply))
  page.html(200, receipt(changed, reply, token))
}

// privacy.stet's proof covers this and not the handler, so put any new logic here.
pub fn receipt(changed: Movement, reply: Reply, token: Str) -> Html {
  if changed.plan.status.ending() is some(ending) { return pages.too_late(ending) }
  lines = reply.choices.map((bridge, choice) => pages.ReceiptLine {
    bridge,
    choice,
    is_recorded: changed.has_choice(reply.request, bridge, choice),
  })

  pages.receipt(lines, token)
}

// The form has a field for each bridge that's answered, as in Mill+Lane=yes&Ford=no.
fn read_choices(form: [u8]) -> Map<Text, Choice> {
  text = form.utf8() else fail error.bad_request("the form isn't UTF-8")
  if text.count("&") >= route.max_crossings { fail error.bad_request("the form is too long") }

  var choices = Map<Text, Choice>()
  for field in url.parse_query(text) {
    if choices.has(field.name) { fail error.bad_request("a bridge is answered twice") }
    choices[field.name] =
      Choice.from_name(field.value) else fail error.bad_request("an answer has to be yes or no")
  }

  choices
}
