// The words of each mail.
import time
import ./consent { Consent }
import ./fields { Name }
import ./movement { is_open_to_silence }
import ./outbox { Letter }
import ./parties { Parties }
import ./status { Status }
import ./window { Window }

// What every mail says of its movement.
pub data Heading { movement_id: Int, description: Text, window: Window? }

fn Heading.lines(self) -> Text {
  window = @window else return "Movement: {@description}"
  "Movement: {@description}\nDates: {dates(window)}"
}

// What a request asks of its owner. The window and the loads are those of its own version.
pub data Asking { heading: Heading, parties: Parties, version: Int, consents: List<Consent> }

pub fn request(asking: Asking, link: Str, reply_period: Duration) -> Letter {
  bridges = asking.consents.map(consent => {
    load = consent.asked.axle_load_kg.with_commas()
    "- {consent.asked.bridge}: axle load {load} kg. {what_it_needs(consent)}"
  })

  Letter {
    subject: "Consent requested: movement {asking.heading.movement_id}, route version {asking.version}",
    text: """
      To {asking.parties.owner_name}

      {asking.parties.planner_name} asks for your consent to move an abnormal load over your bridges.

      {asking.heading.lines()}

      {bridges.join("\n")}

      Please reply within {in_words(reply_period)} of this mail, at:
      {link}

      This request doesn't change where any of your other bridges stand.

      """,
  }
}

const silence_counts: Str = "If you don't reply in time, that counts as consent."

// Returns the sentence that says whether the bridge needs a yes, and why.
pub fn what_it_needs(consent: Consent) -> Str {
  // An owner who has yet to answer is told that silence counts just if it will.
  claim if consent.answer == :waiting { (result == silence_counts) == is_open_to_silence(consent) }

  if consent.answer == :no {
    return "A refusal of this bridge is on file, and stands until you say yes."
  }

  if consent.needs_yes_after_refusal() {
    return "This bridge was refused before, so it needs your yes."
  }

  if consent.asked.is_critical { return "This bridge is critical, so it needs your yes." }
  silence_counts
}

// Tells an owner that the movement has been cancelled.
pub fn notice(heading: Heading, parties: Parties, bridges: [Name]) -> Letter {
  Letter {
    subject: "Cancelled: movement {heading.movement_id}",
    text: """
      To {parties.owner_name}

      {parties.planner_name} has cancelled the movement of an abnormal load over your bridges.

      {heading.lines()}

      {bridges.map(bridge => "- {bridge}").join("\n")}

      You needn't reply.

      """,
  }
}

pub fn report(heading: Heading, version: Int, status: Status) -> Letter {
  (headline, news) = match status {
    :cleared => ("Cleared", "Every bridge on the route has its owner's consent.")
    :blocked => ("Blocked", "An owner has refused a bridge on the route.")
    :waiting => ("Waiting for consent", "No refusal blocks the route, but it isn't cleared.")
    :expired | :cancelled => panic("a movement that's over isn't reported")
  }

  Letter {
    subject: "{headline}: movement {heading.movement_id}, route version {version}",
    text: """
      {heading.lines()}

      {news}

      Owners can change their answers, so check the movement again before it sets out.

      """,
  }
}

pub fn dates(window: Window) -> Text { "{in_utc(window.starts_at)} to {in_utc(window.ends_at)}" }

// The calendar repeats after this long, even in its days of the week.
const four_centuries: Duration = 24h * 146_097

// `format_http` stops at the year 9999, and a window from before `was_refused` may end later.
fn in_utc(moment: Moment) -> Text {
  cycles = max((moment.ms() - time.max_millis).ceil_div(four_centuries.ms()), 0)
  alike = moment - four_centuries * cycles
  year = time.date(alike).year
  time.format_http(alike).replace(" {year} ", " {year + 400 * cycles} ").replace("GMT", "UTC")
}

fn in_words(period: Duration) -> Text {
  seconds = period.seconds()
  if seconds % 86_400 == 0 { return (seconds / 86_400).with_noun("day", "days") }
  if seconds % 3_600 == 0 { return (seconds / 3_600).with_noun("hour", "hours") }
  if seconds % 60 == 0 { return (seconds / 60).with_noun("minute", "minutes") }
  seconds.with_noun("second", "seconds")
}

test in_words {
  120h => "5 days"
  24h  => "1 day"
  36h  => "36 hours"
  90m  => "90 minutes"
  90s  => "90 seconds"
}
