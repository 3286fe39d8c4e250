// Reads a time such as "2027-02-09T14:05".
pub fn at(written: Str) -> Minute { from_local(local(written)) }

pub fn local(written: Str) -> LocalTime { LocalTime.read(written) else panic("not a time") }

pub fn day(written: Str) -> time.Date { time.Date.parse(written) else panic("not a date") }

test "Oman's day begins at 20:00 UTC" {
  midnight = day("2027-02-09").start_of_day() + 20h
  expect text(minute_of(midnight - 1s)) == "9 Feb 2027, 23:59"
  expect text(minute_of(midnight)) == "10 Feb 2027, 00:00"
  expect today(midnight) == day("2027-02-10")
  expect minute_of(midnight) == end_of(day("2027-02-09"))
}

test "a time that's typed is shown again as it was, to the minute" (typed: LocalTime) {
  shown = to_local(from_local(typed))
  expect shown.date == typed.date
  expect (shown.time.hour, shown.time.minute) == (typed.time.hour, typed.time.minute)
}

test "hours are written exactly" {
  expect [0, 45, 60, 1565, 60_001].map(hours_text)
    == ["0 h", "45 min", "1 h", "26 h 5 min", "1,000 h 1 min"]
}
