// The web pages that an owner sees.
import markup
import time
import ./consent { Answer, Choice, Consent }
import ./letters { Asking }
import ./movement { Standing }
import ./status { Ending }
import ./window { Window }

// All that an owner may see of a movement: its own request, and the route as it now stands.
pub data OwnerView {
  asking: Asking,
  ending: Ending?,
  present_window: Window?,
  standings: List<Standing>,
}

pub fn request(shown: OwnerView) -> Html {
  (heading, parties) = (shown.asking.heading, shown.asking.parties)
  verb = if shown.ending is none { "asks" } else { "asked" }
  layout(
    "Consent for movement {heading.movement_id}",
    """
      <p>To {parties.owner_name}</p>
      <p>{parties.planner_name} {verb} for your consent to move an abnormal load over your bridges.</p>
      <p>Movement: {heading.description}</p>
      {dates(heading.window)}
      {if shown.ending is some(ending) { ended(ending) } else { form(shown.asking.consents) }}
      {present_route(shown)}
      """,
  )
}

fn dates(window: Window?) -> Html {
  known = window else return ""
  "<p>Dates: {letters.dates(known)}</p>"
}

fn ended(ending: Ending) -> Html {
  match ending {
    :expired => "<p>This movement is over, as its dates have passed. It needs no answer.</p>"
    :cancelled => "<p>This movement has been cancelled. It needs no answer.</p>"
  }
}

fn form(consents: [Consent]) -> Html {
  if consents.is_empty() {
    return """
      <p>The route has changed, and this request has no bridges left. Any that are still on the
      route are in a newer mail.</p>
      """
  }

  """
    <form method="post">
    {consents.map(bridge_fields)}
    <p>You may answer for some bridges now and others later, and change an answer at any time.</p>
    <button>Send answers</button>
    </form>
    """
}

// Neither choice starts out selected, so that a page left open can't undo a colleague's answer.
fn bridge_fields(consent: Consent) -> Html {
  bridge = consent.asked.bridge
  """
    <fieldset>
    <legend>{bridge}: axle load up to {consent.asked.axle_load_kg.with_commas()} kg</legend>
    <p>{answer_so_far(consent)}</p>
    <label><input type="radio" name="{bridge}" value="yes"> Consent</label>
    <label><input type="radio" name="{bridge}" value="no"> Refuse</label>
    </fieldset>
    """
}

fn answer_so_far(consent: Consent) -> Text {
  match consent.answer {
    :yes => "You have consented."
    :silence => "The deadline passed with no reply, which counts as consent."
    :no => letters.what_it_needs(consent)
    :waiting => {
      deadline = consent.reply_by else return letters.what_it_needs(consent)
      "Please reply by {time.format_http(deadline)}. {letters.what_it_needs(consent)}"
    }
  }
}

fn present_route(shown: OwnerView) -> Html {
  if shown.ending is not none { return "" }
  entries: Html = if shown.standings.is_empty() {
    "<p>No bridges to show.</p>"
  } else {
    "<ol>{shown.standings.map(route_item)}</ol>"
  }

  """
    <section>
    <h2>The route as it stands</h2>
    {planned_dates(shown.present_window)}
    {entries}
    <p>Only your own bridges are listed.</p>
    </section>
    """
}

fn planned_dates(window: Window?) -> Html {
  known = window else return ""
  "<p>Now planned for {letters.dates(known)}</p>"
}

fn route_item(entry: Standing) -> Html {
  load = entry.crossing.axle_load_kg.with_commas()
  "<li>{entry.crossing.bridge}: {load} kg, {in_words(entry.answer)}</li>"
}

table in_words(answer: Answer) -> Str {
  :waiting => "awaiting an answer"
  :yes     => "consented"
  :silence => "consent by silence"
  :no      => "refused"
}

pub data ReceiptLine { bridge: Text, choice: Choice, is_recorded: Bool }

pub fn receipt(lines: [ReceiptLine], token: Str) -> Html {
  summary: Html = if lines.is_empty() {
    "<p>You chose no answers.</p>"
  } else {
    "<ul>{lines.map(receipt_item)}</ul>"
  }

  layout(
    "Your answers",
    """
      {summary}
      <p><a href="./{token}">Back to the request</a></p>
      """,
  )
}

fn receipt_item(line: ReceiptLine) -> Html {
  if not line.is_recorded {
    return """
      <li>{line.bridge}: <strong>not recorded</strong>, as it's no longer in this request. If it's
      still on the route, it's in a newer mail.</li>
      """
  }

  match line.choice {
    :yes => "<li>{line.bridge}: consent recorded.</li>"
    :no => "<li>{line.bridge}: refusal recorded.</li>"
  }
}

pub fn too_late(ending: Ending) -> Html {
  layout("Your answers", "{ended(ending)}<p>Your answers were <strong>not recorded</strong>.</p>")
}

pub fn unknown_link() -> Html {
  layout("Unknown link", "<p>Check that you copied the whole link from the mail.</p>")
}

const style: Html = embed "style.html"

fn layout(title: Str, content: Html) -> Html {
  """
    <!doctype html>
    <html lang="en">
    <meta charset="utf-8">
    <meta name="viewport" content="width=device-width, initial-scale=1">
    <title>{title}</title>
    {style}
    <h1>{title}</h1>
    {content}
    </html>
    """
}
