// The dates of a movement.
import json { Json }
import time

pub data Window is Json { starts_at: Moment, ends_at: Moment }
  where starts_at < ends_at and ends_at - starts_at <= 24h * 31,
    "must end after it starts, and at most 31 days after"

// What a planner may send. Some from before `was_refused` end later, and those still load.
pub type NewWindow = Window
  where it.ends_at.ms() <= time.max_millis, "must end by the year 9999 in UTC"

pub fn Window.has_ended(self, now: Moment) -> Bool { @ends_at <= now }

// How a row keeps a window, in a column named `dates`, since SQL reserves the word "window". Only
// a row from before dates has none.
pub type SavedWindow = json.AsText<Window?>

// Returns whether all of `planned` lies within `named`, ends included. No window means every date.
pub fn covers(named: Window?, planned: Window?) -> Bool {
  outer = named else return true
  inner = planned else return false
  outer.starts_at <= inner.starts_at and inner.ends_at <= outer.ends_at
}

pub spec fn is_past(window: Window?, moment: Moment) -> Bool {
  window is some(dates) and moment >= dates.ends_at
}
