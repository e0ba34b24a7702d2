// Whether a bridge has been refused in a movement, and how that's saved.
import sql { Row }

// An owner's no, with the version whose link gave it.
pub data No { at: Moment, given_in: Int }

// The latest no is kept after a yes lifts it, since later requests then need a yes too, and in case
// that yes came from a wrong address. `lifted_in` is the version whose link gave the yes.
pub type Refusal = not_refused | in_force(No) | lifted(No, lifted_in: Int)

pub data Columns is Row {
  refused_at: Moment? = none,
  refused_in: Int? = none,
  lifted_in: Int? = none,
}

pub Refusal is StandIn {
  is_lossless = true

  fn stand_in(self) -> Columns {
    match self {
      :not_refused => Columns {}
      :in_force(no) => Columns { refused_at: no.at, refused_in: no.given_in }
      :lifted(no, lifted_in) => Columns { refused_at: no.at, refused_in: no.given_in, lifted_in }
    }
  }

  fn from_stand_in(take columns: Columns) -> Refusal? {
    if columns == Columns {} { return :not_refused }
    no = No { at: try columns.refused_at, given_in: try columns.refused_in }
    if columns.lifted_in is some(version) { :lifted(no, version) } else { :in_force(no) }
  }
}

pub Refusal is Row

test "a refusal is read back as it was saved" (refusal: Refusal) {
  expect Refusal.from_stand_in(refusal.stand_in()) == refusal
}
