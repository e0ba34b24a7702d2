// Where one bridge stands with its owner, and how that changes.
import json { Json }
import sql { Row }
import ./route { Crossing }

// `silence` is consent by a deadline that has passed.
pub type Answer = waiting | yes | silence | no
pub Answer is Json
pub Answer is Row

pub table Choice | answer: Answer {
  yes            | :yes
  no             | :no
}

pub data Consent is Row {
  asked: Crossing,  // What the owner was told, which may be heavier than the route now needs.
  asked_in: Int,    // The version of the route whose request told them.
  answer: Answer = :waiting,
  answered_at: Moment? = none,
  reply_by: Moment? = none,  // None until the relay has accepted that request.
}

// Returns the bridge's consent once `version` of the route makes the demand `now` of it. `before`
// is the last version's demand, or none if the bridge wasn't on it.
pub fn Consent.after_change(self, before: Crossing?, now: Crossing, version: Int) -> Consent {
  if before is some(earlier) and not @needs_asking_again(earlier, now) { return self }
  @asked_again(now, version)
}

// Returns the consent once the request for `version` has put the demand `now` to its owner.
pub fn Consent.asked_again(self, now: Crossing, version: Int) -> Consent {
  // A refusal carries over, or a planner could turn it into silence by asking again.
  if @answer == :no {
    return Consent { ..self, asked: now, asked_in: version, reply_by: none }
  }

  Consent { asked: now, asked_in: version }
}

pub fn Consent.needs_asking_again(self, before: Crossing, now: Crossing) -> Bool {
  is_heavier = now.axle_load_kg > @asked.axle_load_kg
  match @answer {
    :yes => is_heavier

    // The last two loads only differ for a refusal that an earlier release recorded.
    :no => not (now.axle_load_kg == before.axle_load_kg == @asked.axle_load_kg)

    // The request said what silence would mean, and that depends on the flag.
    :waiting | :silence => is_heavier or now.is_critical != @asked.is_critical
  }
}

pub fn Consent.is_about(self, crossing: Crossing) -> Bool {
  @asked.owner_id == crossing.owner_id
    and @asked.bridge == crossing.bridge
    and @asked.axle_load_kg >= crossing.axle_load_kg
}

// Returns whether this lets the movement make the crossing.
pub fn Consent.allows(self, crossing: Crossing) -> Bool {
  @is_about(crossing) and (@answer == :yes or (@answer == :silence and not crossing.is_critical))
}

// Records a choice that its owner sent by the link for `version`. A yes only counts for the load
// that its own request named. A no counts from any link, so that a route change can't cross with a
// refusal and lose it.
pub fn Consent.record(edit self, choice: Choice, version: Int, now: Moment) {
  if choice == :yes and version != @asked_in { return }
  @answer = choice.answer
  @answered_at = now
}

pub fn Consent.apply_deadline(edit self, now: Moment) {
  deadline = @reply_by else return
  if @answer == :waiting and not @asked.is_critical and deadline <= now {
    @answer = :silence
    @answered_at = deadline
  }
}
