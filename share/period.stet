import time
import ./oman_time
import ./spans { Span }

// Whole days in Oman, including the first and the last.
pub data Period { first: time.Date, last: time.Date } where first <= last

pub fn between(first: time.Date, last: time.Date) -> Period? {
  if first <= last { Period { first, last } } else { none }
}

// The days that the span touches. One that ends at midnight doesn't touch the day that follows.
pub fn days_of(span: Span) -> Period {
  Period { first: oman_time.day_of(span.start), last: oman_time.day_of(span.end - 1) }
}

pub fn Period.span(self) -> Span {
  claim result.start == @first.day_number() * 24 * 60
  claim result.end == (@last.day_number() + 1) * 24 * 60

  Span { start: oman_time.start_of(@first), end: oman_time.end_of(@last) }
}

// As in "9 Feb 2027", "9–11 Feb 2027" or "30 Jan – 2 Feb 2027".
pub fn Period.label(self) -> Text {
  (start, last_text) = (oman_time.start_of(@first), oman_time.day_text(@last))
  if @first == @last { return last_text }
  if @first.year_month() == @last.year_month() { return "{@first.day}–{last_text}" }
  pattern = if @first.year == @last.year { "%-d %b" } else { "%-d %b %Y" }
  "{oman_time.format(pattern, start)} – {last_text}"
}
