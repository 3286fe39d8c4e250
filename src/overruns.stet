// A statement covers whole days, and a period can run past them. This finds how far, which is its
// overrun. A reader sees that as the "before" and "after" lines.
import ../share/filing { Route }
import ../share/findings { Overrun }
import ../share/oman_time { Minute, earliest, latest }
import ../share/spans { Span }
import ./records { had_no_road }
import ./state { State }

// The site was cut off in the minute before this midnight, and in the one after.
spec fn is_cut_off_across(db: State, routes: [Route], midnight: Int) -> Bool {
  had_no_road(db, routes, midnight - 1) and had_no_road(db, routes, midnight)
}

// What a new statement needs. It has a time for just those ends of the days that a period runs
// across, and that's where the unbroken period began or ended.
pub spec fn is_right_and_complete(
  db: State,
  routes: [Route],
  days: Span,
  overrun: Overrun,
) -> Bool {
  (overrun.from is not none) == is_cut_off_across(db, routes, days.start)
    and (overrun.until is not none) == is_cut_off_across(db, routes, days.end)
    and (if overrun.from is some(from) {
      from < days.start
        and not had_no_road(db, routes, from - 1)
        and every minute in from..days.start { had_no_road(db, routes, minute) }
    })
    and (if overrun.until is some(until) {
      days.end < until
        and not had_no_road(db, routes, until)
        and every minute in days.end..until { had_no_road(db, routes, minute) }
    })
}

// What an issued statement is held to. Each time that it has is where the unbroken period across
// that end of the days began or ended, but it may lack one that it would get now.
pub spec fn has_no_wrong_time(db: State, routes: [Route], days: Span, overrun: Overrun) -> Bool {
  (if overrun.from is some(from) {
    from < days.start
      and not had_no_road(db, routes, from - 1)
      and every minute in from..days.start + 1 { had_no_road(db, routes, minute) }
  })
    and (if overrun.until is some(until) {
      days.end < until
        and not had_no_road(db, routes, until)
        and every minute in days.end - 1..until { had_no_road(db, routes, minute) }
    })
}

pub fn find(db: State, routes: [Route], days: Span) -> Overrun {
  claim is_right_and_complete(db, routes, days, result)

  // It never takes in a minute when the site had no route in use, or had a road out.
  claim every minute in (result.from else days.start)..(result.until else days.end) {
    if not days.has(minute) {
      (any route in routes { route.dates.has(minute) }) and not any route in routes {
        route.dates.has(minute)
          and every id in route.crossing_ids { not records.was_closed(db, id, minute) }
      }
    }
  }

  Overrun {
    from: period_across(db, routes, days.start)?.start,
    until: period_across(db, routes, days.end)?.end,
  }
}

// This only looks one minute past each time, however far the period runs now.
pub fn finds_no_wrong_time(db: State, routes: [Route], days: Span, overrun: Overrun) -> Bool {
  claim result == has_no_wrong_time(db, routes, days, overrun)

  if overrun.from is some(from) {
    if from >= days.start { return false }
    if part_across(db, routes, days.start, from - 1, days.start + 1)?.start != from { return false }
  }

  until = overrun.until else return true
  days.end < until and part_across(db, routes, days.end, days.end - 1, until + 1)?.end == until
}

// A time is right exactly when a statement that was issued now would have the same one.
pub proof fn is_right_if_found_again(
  db: State,
  routes: [Route],
  days: Span,
  issued: Overrun,
  now: Overrun,
) {
  require is_right_and_complete(db, routes, days, now)
  claim has_no_wrong_time(db, routes, days, issued)
    == ((issued.from is none or issued.from == now.from)
      and (issued.until is none or issued.until == now.until))
}

// The whole of the period that runs across this midnight. The search is widened until it has both
// ends, so its time depends on the length of that period, and not of the log.
fn period_across(db: State, routes: [Route], midnight: Minute) -> Span? {
  claim (result is not none) == is_cut_off_across(db, routes, midnight)
  claim if result is some(whole) {
    whole.start < midnight < whole.end
      and not had_no_road(db, routes, whole.start - 1)
      and not had_no_road(db, routes, whole.end)
      and every minute in whole.start..whole.end { had_no_road(db, routes, minute) }
  }

  var reach = 24 * 60
  loop {
    found = try part_across(db, routes, midnight, midnight - reach, midnight + reach)
    if midnight - reach < found.start and found.end < midnight + reach { return found }
    reach *= 2
  }
}

// As much of the period that runs across this midnight as is between `start` and `end`.
fn part_across(db: State, routes: [Route], midnight: Minute, start: Int, end: Int) -> Span? {
  proved require start < midnight < end
  claim (result is not none) == is_cut_off_across(db, routes, midnight)
  claim if result is some(part) {
    start <= part.start < midnight < part.end <= end
      and (part.start == start or not had_no_road(db, routes, part.start - 1))
      and (part.end == end or not had_no_road(db, routes, part.end))
      and every minute in part.start..part.end { had_no_road(db, routes, minute) }
  }

  window = Span { start: max(start, earliest), end: min(end, latest) }
  records.periods(db, routes, window).first_where(it => it.start < midnight < it.end)
}
