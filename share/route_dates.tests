import ./oman_time { day }
import ./period { days }

// A blank sets no limit, as it does in the form.
pub fn dates(first: Str, last: Str) -> Dates {
  Dates {
    first: if first.is_empty() { none } else { day(first) },
    last: if last.is_empty() { none } else { day(last) },
  }
}

test "a label has just the dates that were given" {
  expect dates("", "").label() is none
  expect dates("2026-09-01", "").label() == "In use from 1 Sep 2026"
  expect dates("", "2026-04-14").label() == "In use up to and including 14 Apr 2026"
  expect dates("2026-04-14", "2027-01-02").label() == "In use from 14 Apr 2026 to 2 Jan 2027"
}

test "a route is in use from the midnight before its first day to the one after its last" {
  april = days("2026-04-01", "2026-04-30").span()
  expect dates("", "").within(april) == april
  expect dates("2000-01-01", "9999-12-31").within(april) == april
  expect dates("2026-04-14", "2026-04-14").within(april) == days("2026-04-14", "2026-04-14").span()
  expect dates("2026-04-30", "").within(april) == days("2026-04-30", "2026-04-30").span()
  expect dates("2026-05-01", "").within(april) is none
  expect dates("", "2026-03-31").within(april) is none
}

test "the first day with no route may be before, between or after the routes" {
  april = days("2026-04-01", "2026-04-30")
  (early, late) = (dates("", "2026-04-14"), dates("2026-04-15", ""))
  expect first_unused_day([late, early], april) is none
  expect first_unused_day([late], april) == day("2026-04-01")
  expect first_unused_day([dates("2026-04-16", "2026-04-20"), early], april) == day("2026-04-15")
  expect first_unused_day([dates("", "2026-04-29")], april) == day("2026-04-30")
  expect first_unused_day([], april) == april.first
}
