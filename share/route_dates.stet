// The days when a route was in use.
import time
import ./oman_time
import ./period { Period }
import ./spans { Span, are_apart, covers }

// Whole days in Oman, including the first and the last. One that's none sets no limit.
pub data Dates { first: time.Date? = none, last: time.Date? = none }

// The minute is on one of the days.
pub spec fn Dates.has(self, minute: Int) -> Bool {
  (if @first is some(first) { first.day_number() * 24 * 60 <= minute })
    and (if @last is some(last) { minute < (last.day_number() + 1) * 24 * 60 })
}

// The part of the window that's on these days, or none if no minute of it is.
pub fn Dates.within(self, window: Span) -> Span? {
  claim every minute: Int {
    (result is some(part) and part.has(minute)) == (window.has(minute) and @has(minute))
  }

  start = max(window.start, @first.map(oman_time.start_of) else window.start)
  end = min(window.end, @last.map(oman_time.end_of) else window.end)
  if start < end { Span { start, end } } else { none }
}

spec fn is_any_in_use(all_dates: [Dates], minute: Int) -> Bool {
  any it in all_dates { it.has(minute) }
}

// The parts of the window in which none of some routes was in use.
pub fn unused(all_dates: [Dates], window: Span) -> List<Span> {
  claim every minute: Int {
    covers(result, minute) == (window.has(minute) and not is_any_in_use(all_dates, minute))
  }

  claim are_apart(result)

  spans.gaps(all_dates.filter_map(it => it.within(window)), window)
}

// The first of the days on which none of some routes was in use.
pub fn first_unused_day(all_dates: [Dates], days: Period) -> time.Date? {
  spec asked = days.span()
  claim if result is some(day) {
    midnight = oman_time.start_of(day)
    asked.has(midnight)
      and not is_any_in_use(all_dates, midnight)
      and every minute in asked.start..midnight { is_any_in_use(all_dates, minute) }
  } else {
    every minute in asked.start..asked.end { is_any_in_use(all_dates, minute) }
  }

  gaps = unused(all_dates, days.span())
  gap = try gaps.first()

  // Routes only come and go at midnight, so that's when the first gap begins.
  prove covers(gaps, gap.start) and not covers(gaps, gap.start - 1)
  oman_time.day_of(gap.start)
}

pub fn no_route_text(day: time.Date) -> Text {
  "This site has no approved route in use on {oman_time.day_text(day)}, so a statement can't cover that day."
}

// As in "In use from 1 Sep 2026". Gives none if there are no dates.
pub fn Dates.label(self) -> Text? {
  match (@first.map(oman_time.day_text), @last.map(oman_time.day_text)) {
    (some(first), some(last)) => "In use from {first} to {last}"
    (some(first), none) => "In use from {first}"
    (none, some(last)) => "In use up to and including {last}"
    (none, none) => none
  }
}
