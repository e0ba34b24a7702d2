// The words of each mail.
import time
import ./consent { Consent }
import ./fields { Name }
import ./movement { Standing, is_open_to_silence }
import ./outbox { Letter }
import ./status { Ending, Status }
import ./window { Window }

// What an owner is shown of a request, in its mail and on its page.
pub data Asking {
  movement_id: Int,
  version: Int,
  description: Text,
  window: Window?,
  planner_name: Text,
  owner_name: Text,
  consents: List<Consent>,
  ending: Ending?,

  // The route as it now stands, which only the page shows.
  present_window: Window?,
  standings: List<Standing>,
}

pub fn request(asking: Asking, link: Str, reply_period: Duration) -> Letter {
  bridges = asking.consents.map(consent => {
    load = consent.asked.axle_load_kg.with_commas()
    "- {consent.asked.bridge}: axle load {load} kg. {meaning_of_silence(consent)}"
  })

  Letter {
    subject: "Consent requested: movement {asking.movement_id}, route version {asking.version}",
    text: """
      To {asking.owner_name}

      {asking.planner_name} asks for your consent to move an abnormal load over your bridges.

      {heading(asking.description, asking.window)}

      {bridges.join("\n")}

      Please reply within {in_words(reply_period)} of this mail, at:
      {link}

      This request doesn't change where any of your other bridges stand.

      """,
  }
}

const silence_counts: Str = "If you don't reply in time, that counts as consent."

pub fn meaning_of_silence(consent: Consent) -> Str {
  // An owner who has yet to answer is told that silence counts just if it will.
  claim if consent.answer == :waiting { (result == silence_counts) == is_open_to_silence(consent) }

  if consent.answer == :no {
    return "A refusal of this bridge is on file, and stands until you say yes."
  }

  if consent.needs_yes_after_refusal() {
    return "This bridge was refused before, so it needs your yes."
  }

  if consent.asked.is_critical { return "This bridge is critical, so it needs your yes." }
  silence_counts
}

// What an owner is told of a movement that's been cancelled.
pub data Cancelling {
  movement_id: Int,
  description: Text,
  window: Window?,
  planner_name: Text,
  owner_name: Text,
  bridges: List<Name>,
}

pub fn notice(cancelling: Cancelling) -> Letter {
  Letter {
    subject: "Cancelled: movement {cancelling.movement_id}",
    text: """
      To {cancelling.owner_name}

      {cancelling.planner_name} has cancelled the movement of an abnormal load over your bridges.

      {heading(cancelling.description, cancelling.window)}

      {cancelling.bridges.map(bridge => "- {bridge}").join("\n")}

      You needn't reply.

      """,
  }
}

pub fn report(
  movement_id: Int,
  description: Str,
  window: Window?,
  version: Int,
  status: Status,
) -> Letter {
  (headline, news) = match status {
    :cleared => ("Cleared", "Every bridge on the route has its owner's consent.")
    :blocked => ("Blocked", "An owner has refused a bridge on the route.")
    :waiting => ("Waiting for consent", "No refusal blocks the route, but it isn't cleared.")
    :expired | :cancelled => panic("a movement that's over isn't reported")
  }

  Letter {
    subject: "{headline}: movement {movement_id}, route version {version}",
    text: """
      {heading(description, window)}

      {news}

      Owners can change their answers, so check the movement again before it sets out.

      """,
  }
}

fn heading(description: Str, window: Window?) -> Text {
  known = window else return "Movement: {description}"
  "Movement: {description}\nDates: {dates(known)}"
}

pub fn dates(window: Window) -> Text { "{in_utc(window.starts_at)} to {in_utc(window.ends_at)}" }

// The calendar repeats after this long, even in its days of the week.
const four_centuries: Duration = 24h * 146_097

// `format_http` stops at the year 9999, and a window from before `was_refused` may end later.
fn in_utc(moment: Moment) -> Text {
  cycles = max((moment.ms() - time.max_millis).ceil_div(four_centuries.ms()), 0)
  alike = moment - four_centuries * cycles
  year = time.date(alike).year
  time.format_http(alike).replace(" {year} ", " {year + 400 * cycles} ").replace("GMT", "UTC")
}

fn in_words(period: Duration) -> Text {
  seconds = period.seconds()
  if seconds % 86_400 == 0 { return (seconds / 86_400).with_noun("day", "days") }
  if seconds % 3_600 == 0 { return (seconds / 3_600).with_noun("hour", "hours") }
  if seconds % 60 == 0 { return (seconds / 60).with_noun("minute", "minutes") }
  seconds.with_noun("second", "seconds")
}

test in_words {
  120h => "5 days"
  24h  => "1 day"
  36h  => "36 hours"
  90m  => "90 minutes"
  90s  => "90 seconds"
}
