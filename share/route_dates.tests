import ./oman_time { day }

// A blank sets no limit, as it does in the form.
pub fn dates(first: Str, last: Str) -> Dates {
  Dates {
    first: if first.is_empty() { none } else { day(first) },
    last: if last.is_empty() { none } else { day(last) },
  }
}

test "a label has just the dates that were given" {
  expect dates("", "").label() is none
  expect dates("2026-09-01", "").label() == "In use from 1 Sep 2026"
  expect dates("", "2026-04-14").label() == "In use up to and including 14 Apr 2026"
  expect dates("2026-04-14", "2027-01-02").label() == "In use from 14 Apr 2026 to 2 Jan 2027"
}
