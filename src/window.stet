// The dates of a movement.
import json { Json }

pub data Window is Json { starts_at: Moment, ends_at: Moment }
  where starts_at < ends_at and ends_at - starts_at <= 24h * 31,
    "must end after it starts, and at most 31 days after"

pub fn Window.has_ended(self, now: Moment) -> Bool { @ends_at <= now }

// How a row keeps a window, in a column named `dates`, since SQL reserves the word "window". Only
// what an earlier release made has none.
pub type SavedWindow = json.AsText<Window?>
