import ./oman_time { at, day }

pub fn days(first: Str, last: Str) -> Period { Period { first: day(first), last: day(last) } }

test "a period runs from the midnight before its first day to the one after its last" {
  span = Span { start: at("2027-02-09T00:00"), end: at("2027-02-11T00:00") }
  expect days("2027-02-09", "2027-02-10").span() == span
  expect days_of(span) == days("2027-02-09", "2027-02-10")
  expect between(day("2027-02-10"), day("2027-02-09")) is none
}

test "a period's label leaves out what its two ends share" {
  expect days("2027-02-09", "2027-02-09").label() == "9 Feb 2027"
  expect days("2027-02-09", "2027-02-11").label() == "9–11 Feb 2027"
  expect days("2027-01-30", "2027-02-02").label() == "30 Jan – 2 Feb 2027"
  expect days("2026-02-09", "2027-02-09").label() == "9 Feb 2026 – 9 Feb 2027"
}
