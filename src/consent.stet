// Where one bridge stands with its owner, and how that changes.
import json { Json }
import sql { Row }
import ./refusal { No, Refusal }
import ./route { Crossing }
import ./window { SavedWindow, Window, covers }

// `silence` is consent by a deadline that has passed.
pub type Answer = waiting | yes | silence | no
pub Answer is Json
pub Answer is Row

pub table Choice | answer: Answer {
  yes            | :yes
  no             | :no
}

pub data Consent {
  asked: Crossing,  // What the owner was told, which may be heavier than the route now needs.
  asked_in: Int,  // The version of the route whose request told them.
  window: SavedWindow = json.AsText(none),  // The dates that it named.
  answer: Answer = :waiting,
  answered_at: Moment? = none,
  reply_by: Moment? = none,  // None until the relay has accepted that request.
  refusal: Refusal = :not_refused,

  // The request followed a lifted refusal but didn't say that it needs a yes, so silence can still
  // count. Only the upgrade from before `was_refused` sets this.
  request_ignores_refusal: Bool = false,
}
  where (answer == :no) == (refusal is :in_force(_))
    and (refusal != :not_refused or not request_ignores_refusal)

pub Consent is Row {
  window as "dates", request_ignores_refusal as "has_old_terms"
}

// Returns whether the bridge has ever been refused in this movement, even if a yes has lifted that.
pub fn Consent.was_refused(self) -> Bool { @refusal != :not_refused }

// Returns whether a refusal keeps silence from counting for the bridge's latest request.
pub fn Consent.needs_yes_after_refusal(self) -> Bool {
  @was_refused() and not @request_ignores_refusal
}

// Returns the bridge's consent once `version` of the route makes `demand` of it, for
// `window`. `before` is the last version's demand, or none if the bridge wasn't on it.
pub fn Consent.after_change(
  self,
  before: Crossing?,
  demand: Crossing,
  window: Window?,
  version: Int,
) -> Consent {
  if before is some(earlier) and not @needs_asking_again(earlier, demand, window) { return self }
  @asked_again(demand, window, version)
}

// Returns the consent once the request for `version` has put `demand` to its owner.
pub fn Consent.asked_again(self, demand: Crossing, window: Window?, version: Int) -> Consent {
  var again = @voided()
  again.asked = demand
  again.asked_in = version
  again.window.value = window
  again
}

// Returns the consent without its yes, silence or deadline. A refusal carries over, or a planner
// could turn it into silence by asking again. Whatever the old request said about silence ends with
// it, so the next one takes account of any refusal.
pub fn Consent.voided(self) -> Consent {
  is_refused = @answer == :no
  Consent {
    ..self,
    answer: if is_refused { :no } else { :waiting },
    answered_at: if is_refused { @answered_at } else { none },
    reply_by: none,
    request_ignores_refusal: false,
  }
}

pub fn Consent.needs_asking_again(
  self,
  before: Crossing,
  demand: Crossing,
  window: Window?,
) -> Bool {
  asks_more = demand.axle_load_kg > @asked.axle_load_kg or not covers(@window.value, window)
  match @answer {
    :yes => asks_more

    // The last two loads only differ for a refusal that was recorded before corrections.
    :no => window != @window.value
      or not (demand.axle_load_kg == before.axle_load_kg == @asked.axle_load_kg)

    // The request said what silence would mean, and that depends on the flag.
    :waiting | :silence => asks_more or demand.is_critical != @asked.is_critical
  }
}

pub fn Consent.is_about(self, crossing: Crossing) -> Bool {
  @asked.owner_id == crossing.owner_id
    and @asked.bridge == crossing.bridge
    and @asked.axle_load_kg >= crossing.axle_load_kg
}

// Returns whether this lets the movement make the crossing at any time in the window.
pub fn Consent.allows(self, crossing: Crossing, window: Window?) -> Bool {
  @is_about(crossing)
    and covers(@window.value, window)
    and (@answer == :yes or (@answer == :silence and not crossing.is_critical))
}

// Records a choice that its owner sent by the link for `version`. A yes only counts for the load
// and the dates that its own request named. A no counts from any link, so that a route change can't
// cross with a refusal and lose it.
pub fn Consent.record(edit self, choice: Choice, version: Int, now: Moment) {
  if choice == :yes and version != @asked_in { return }
  refusal: Refusal = match (choice, @refusal) {
    (:no, _) => :in_force(No { at: now, given_in: version })
    (:yes, :in_force(no)) => :lifted(no, version)
    (:yes, :not_refused | :lifted(_, _)) => @refusal
  }

  self = Consent { ..self, answer: choice.answer, answered_at: now, refusal }
}

// Returns whether where the bridge stands is owed to a link for one of these versions.
pub fn Consent.rests_on(self, versions: [Int]) -> Bool {
  versions.has(@asked_in) or match @refusal {
    :not_refused => false
    :in_force(no) => versions.has(no.given_in)

    // A yes that's on file came by the link that asked, and needs no earlier one.
    :lifted(_, lifted_in) => @answer != :yes and versions.has(lifted_in)
  }
}

// Brings back a refusal that was lifted by a link for one of these versions. But if the answer is
// now a yes by another link, that's what lifts it from here on.
pub fn Consent.restore_refusal(edit self, versions: [Int]) {
  :lifted(no, lifted_in) = @refusal else return
  if not versions.has(lifted_in) { return }
  self = if @answer == :yes and not versions.has(@asked_in) {
    Consent { ..self, refusal: :lifted(no, @asked_in) }
  } else {
    Consent { ..self, answer: :no, answered_at: no.at, refusal: :in_force(no) }
  }
}

// A deadline counts only if it came before the movement's window ended, however late this is told.
pub fn Consent.apply_deadline(edit self, due: Moment, window: Window?) {
  deadline = @reply_by else return
  if window is some(dates) and dates.has_ended(deadline) { return }
  if @asked.is_critical or @needs_yes_after_refusal() { return }
  if @answer == :waiting and deadline <= due {
    @answer = :silence
    @answered_at = deadline
  }
}
