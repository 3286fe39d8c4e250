// Times as a clock in Oman shows them. That's four hours ahead of UTC all year, so a time is one
// number, and it reads the same on every device, wherever that is.
import time
import zone { LocalTime }

// The minutes since 1970 began in Oman. The range is that of the years 0 to 9999.
pub type Minute = Int where -1_036_120_320 <= it <= 4_223_371_680

// The ends of that range. Minute is saved, so naming these in it would change the saved types.
pub const earliest: Minute = -1_036_120_320
pub const latest: Minute = 4_223_371_680

const minutes_per_day = 24 * 60
const offset = 4h

// No record is older than this, which catches a year that was mistyped.
pub const first_day = time.Date { year: 2000, month: 1, day: 1 }

pub fn minute_of(moment: Moment) -> Minute {
  // The rules and the code both call this, so it needs a claim of its own. It covers 1970 to 9000.
  claim if 0 <= moment.ms() <= 221_845_392_000_000 { result == moment.ms() / 60_000 + 4 * 60 }

  wall_clock = moment + offset
  from_local(LocalTime { date: time.date(wall_clock), time: time.time_of_day(wall_clock) })
}

// Seconds are dropped.
pub fn from_local(local: LocalTime) -> Minute {
  claim result == (local.date.day_number() * 24 + local.time.hour) * 60 + local.time.minute

  start_of(local.date) + local.time.hour * 60 + local.time.minute
}

pub fn to_local(minute: Minute) -> LocalTime {
  LocalTime { date: day_of(minute), time: time.time_of_day(as_if_utc(minute)) }
}

pub fn start_of(day: time.Date) -> Minute { day.day_number() * minutes_per_day }

// The midnight that follows the day.
pub fn end_of(day: time.Date) -> Minute { start_of(day) + minutes_per_day }

pub fn day_of(minute: Minute) -> time.Date { time.date(as_if_utc(minute)) }

pub fn today(now: Moment) -> time.Date { day_of(minute_of(now)) }

// As in "9 Feb 2027".
pub fn day_text(day: time.Date) -> Text { zone.format("%-d %b %Y", day.start_of_day()) }

// As in "9 Feb 2027, 14:05".
pub fn text(minute: Minute) -> Text { format("%-d %b %Y, %H:%M", minute) }

pub fn format(pattern: Str, minute: Minute) -> Text { zone.format(pattern, as_if_utc(minute)) }

// As in "26 h 5 min". It's never rounded, so a statement's periods add up to its total.
pub fn hours_text(minutes: Int) -> Text {
  match (minutes / 60, minutes % 60) {
    (hours, 0) => "{hours.with_commas()} h"
    (0, rest) => "{rest} min"
    (hours, rest) => "{hours.with_commas()} h {rest} min"
  }
}

// The moment at which a clock in UTC shows this time, which is what the formatters take.
fn as_if_utc(minute: Minute) -> Moment { Moment.from_seconds(minute * 60) }
