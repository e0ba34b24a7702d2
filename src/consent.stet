// Where one bridge stands with its owner, and how that changes.
import json { Json }
import sql { Row }
import ./route { Crossing }
import ./window { SavedWindow, Window, covers }

// `silence` is consent by a deadline that has passed.
pub type Answer = waiting | yes | silence | no
pub Answer is Json
pub Answer is Row

pub table Choice | answer: Answer {
  yes            | :yes
  no             | :no
}

pub data Consent {
  asked: Crossing,  // What the owner was told, which may be heavier than the route now needs.
  asked_in: Int,  // The version of the route whose request told them.
  window: SavedWindow = json.AsText(none),  // The dates that it named.
  answer: Answer = :waiting,
  answered_at: Moment? = none,
  reply_by: Moment? = none,  // None until the relay has accepted that request.

  // The latest refusal is remembered after it's lifted, since later requests then need a yes, and
  // in case that yes came from a wrong address.
  refused_at: Moment? = none,
  refused_in: Int? = none,  // The version whose link gave it.
  lifted_in: Int? = none,   // The version whose link lifted it.

  // A release before `was_refused` made the request after a refusal, and didn't say that it needs a
  // yes.
  has_old_terms: Bool = false,
}

pub Consent is Row { window as "dates" }

// Returns whether the bridge has ever been refused in this movement, even if a yes has lifted that.
pub fn Consent.was_refused(self) -> Bool { @answer == :no or @lifted_in is not none }

// Returns whether a refusal keeps silence from counting for the bridge's latest request.
pub fn Consent.needs_yes_after_refusal(self) -> Bool { @was_refused() and not @has_old_terms }

// Returns the bridge's consent once `version` of the route makes `demand` of it, for
// `window`. `before` is the last version's demand, or none if the bridge wasn't on it.
pub fn Consent.after_change(
  self,
  before: Crossing?,
  demand: Crossing,
  window: Window?,
  version: Int,
) -> Consent {
  if before is some(earlier) and not @needs_asking_again(earlier, demand, window) { return self }
  @asked_again(demand, window, version)
}

// Returns the consent once the request for `version` has put `demand` to its owner.
pub fn Consent.asked_again(self, demand: Crossing, window: Window?, version: Int) -> Consent {
  var again = @voided()
  again.asked = demand
  again.asked_in = version
  again.window.value = window
  again
}

// Returns the consent without its yes, silence or deadline. A refusal carries over, or a planner
// could turn it into silence by asking again.
pub fn Consent.voided(self) -> Consent {
  is_refused = @answer == :no
  Consent {
    ..self,
    answer: if is_refused { :no } else { :waiting },
    answered_at: if is_refused { @answered_at } else { none },
    reply_by: none,
    has_old_terms: false,
  }
}

pub fn Consent.needs_asking_again(
  self,
  before: Crossing,
  demand: Crossing,
  window: Window?,
) -> Bool {
  asks_more = demand.axle_load_kg > @asked.axle_load_kg or not covers(@window.value, window)
  match @answer {
    :yes => asks_more

    // The last two loads only differ for a refusal that was recorded before corrections.
    :no => window != @window.value
      or not (demand.axle_load_kg == before.axle_load_kg == @asked.axle_load_kg)

    // The request said what silence would mean, and that depends on the flag.
    :waiting | :silence => asks_more or demand.is_critical != @asked.is_critical
  }
}

pub fn Consent.is_about(self, crossing: Crossing) -> Bool {
  @asked.owner_id == crossing.owner_id
    and @asked.bridge == crossing.bridge
    and @asked.axle_load_kg >= crossing.axle_load_kg
}

// Returns whether this lets the movement make the crossing at any time in the window.
pub fn Consent.allows(self, crossing: Crossing, window: Window?) -> Bool {
  @is_about(crossing)
    and covers(@window.value, window)
    and (@answer == :yes or (@answer == :silence and not crossing.is_critical))
}

// Records a choice that its owner sent by the link for `version`. A yes only counts for the load
// and the dates that its own request named. A no counts from any link, so that a route change can't
// cross with a refusal and lose it.
pub fn Consent.record(edit self, choice: Choice, version: Int, now: Moment) {
  if choice == :yes and version != @asked_in { return }
  if choice == :no {
    @refused_at = now
    @refused_in = version
    @lifted_in = none
  } else if @answer == :no {
    @lifted_in = version
  }

  @answer = choice.answer
  @answered_at = now
}

// Returns whether where the bridge stands is owed to a link for one of these versions.
pub fn Consent.rests_on(self, versions: [Int]) -> Bool {
  versions.has(@asked_in) or match @answer {
    :yes => false  // It came by the link that asked.
    :no => is_among(@refused_in, versions)
    :waiting | :silence => is_among(@lifted_in, versions)
  }
}

// Brings back a refusal that was lifted by a link for one of these versions. But if the answer is
// now a yes by another link, that's what lifts it from here on.
pub fn Consent.restore_refusal(edit self, versions: [Int]) {
  if not is_among(@lifted_in, versions) { return }
  if @answer == :yes and not versions.has(@asked_in) {
    @lifted_in = @asked_in
    return
  }

  @answer = :no
  @answered_at = @refused_at
  @lifted_in = none
}

fn is_among(version: Int?, versions: [Int]) -> Bool { version is some(it) and versions.has(it) }

// A deadline counts only if it came before the movement's window ended, however late this is told.
pub fn Consent.apply_deadline(edit self, due: Moment, window: Window?) {
  deadline = @reply_by else return
  if window is some(dates) and dates.has_ended(deadline) { return }
  if @asked.is_critical or @needs_yes_after_refusal() { return }
  if @answer == :waiting and deadline <= due {
    @answer = :silence
    @answered_at = deadline
  }
}
