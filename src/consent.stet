// Where one bridge stands with its owner, and how that changes.
import json { Json }
import sql { Row }
import ./route { Crossing }

// `silence` is consent by a deadline that has passed.
pub type Answer = waiting | yes | silence | no
pub Answer is Json
pub Answer is Row

pub data Consent is Row {
  asked: Crossing,  // What the owner was told, which may be heavier than the route now needs.
  asked_in: Int,    // The version of the route whose request told them.
  answer: Answer = :waiting,
  answered_at: Moment? = none,
  reply_by: Moment? = none,  // None until the relay has accepted that request.
}

// Returns the bridge's consent once `version` of the route makes the demand `now` of it. `before`
// is the last version's demand, or none if the bridge wasn't on it.
pub fn Consent.after_change(self, before: Crossing?, now: Crossing, version: Int) -> Consent {
  if before is some(earlier) and not @needs_asking_again(earlier, now) { return self }

  // A refusal carries over, or a planner could turn it into silence by asking again.
  if @answer == :no {
    return Consent { ..self, asked: now, asked_in: version, reply_by: none }
  }

  Consent { asked: now, asked_in: version }
}

fn Consent.needs_asking_again(self, before: Crossing, now: Crossing) -> Bool {
  is_heavier = now.axle_load_kg > @asked.axle_load_kg
  match @answer {
    :yes => is_heavier
    :no => now.axle_load_kg != before.axle_load_kg

    // The request said what silence would mean, and that depends on the flag.
    :waiting | :silence => is_heavier or now.is_critical != @asked.is_critical
  }
}
