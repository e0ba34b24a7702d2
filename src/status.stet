// Where a whole movement stands.
import json { Json }
import sql { Row }
import ./window { Window, is_past }

pub type Status = waiting | cleared | blocked | expired | cancelled
pub Status is Json
pub Status is Row

// Why a movement is over.
pub type Ending = expired | cancelled

pub fn Status.ending(self) -> Ending? {
  match self {
    :waiting | :cleared | :blocked => none
    :expired => :expired
    :cancelled => :cancelled
  }
}

pub fn Status.is_over(self) -> Bool { @ending() is not none }

// A saved status is only as of the movement's last event, and nothing runs when a window ends. So
// whatever reads one has to ask this.
pub fn Status.at(self, window: Window?, now: Moment) -> Status {
  claim result == if self != :cancelled and is_past(window, now) { :expired } else { self }

  if self == :cancelled { return self }
  if window is some(dates) and dates.has_ended(now) { :expired } else { self }
}
