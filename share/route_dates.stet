// The days when a route was in use.
import time
import ./oman_time

// Whole days in Oman, including the first and the last. One that's none sets no limit.
pub data Dates { first: time.Date? = none, last: time.Date? = none }

// As in "In use from 1 Sep 2026". Gives none if there are no dates.
pub fn Dates.label(self) -> Text? {
  match (@first.map(oman_time.day_text), @last.map(oman_time.day_text)) {
    (some(first), some(last)) => "In use from {first} to {last}"
    (some(first), none) => "In use from {first}"
    (none, some(last)) => "In use up to and including {last}"
    (none, none) => none
  }
}
