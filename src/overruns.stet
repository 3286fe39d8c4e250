// A statement covers whole days, and a period can run past them. This finds how far.
import ../share/filing { Route }
import ../share/findings { Overrun }
import ../share/oman_time { Minute, earliest, latest }
import ../share/spans { Span }
import ./records { had_no_road }
import ./state { State }

// The site was cut off in the minute before this midnight, and in the one after.
spec fn is_cut_off_across(db: State, routes: [Route], midnight: Int) -> Bool {
  had_no_road(db, routes, midnight - 1) and had_no_road(db, routes, midnight)
}

// It has a time for just those ends of the days that a period runs across, and that's where the
// unbroken period began or ended.
pub spec fn is_exact(db: State, routes: [Route], days: Span, overrun: Overrun) -> Bool {
  (overrun.from is not none) == is_cut_off_across(db, routes, days.start)
    and (overrun.until is not none) == is_cut_off_across(db, routes, days.end)
    and (if overrun.from is some(from) {
      from < days.start
        and not had_no_road(db, routes, from - 1)
        and every minute in from..days.start { had_no_road(db, routes, minute) }
    })
    and (if overrun.until is some(until) {
      days.end < until
        and not had_no_road(db, routes, until)
        and every minute in days.end..until { had_no_road(db, routes, minute) }
    })
}

// Each line that it has is where the unbroken period across that end of the days began or ended.
pub spec fn is_true(db: State, routes: [Route], days: Span, overrun: Overrun) -> Bool {
  (if overrun.from is some(from) {
    from < days.start
      and not had_no_road(db, routes, from - 1)
      and every minute in from..days.start + 1 { had_no_road(db, routes, minute) }
  })
    and (if overrun.until is some(until) {
      days.end < until
        and not had_no_road(db, routes, until)
        and every minute in days.end - 1..until { had_no_road(db, routes, minute) }
    })
}

pub fn find(db: State, routes: [Route], days: Span) -> Overrun {
  claim is_exact(db, routes, days, result)

  // A line never takes in a minute when the site had no route in use, or had a road out.
  claim every minute in (result.from else days.start)..(result.until else days.end) {
    if not days.has(minute) {
      (any route in routes { route.dates.has(minute) }) and not any route in routes {
        route.dates.has(minute)
          and every id in route.crossing_ids { not records.was_closed(db, id, minute) }
      }
    }
  }

  Overrun {
    from: period_across(db, routes, days.start)?.start,
    until: period_across(db, routes, days.end)?.end,
  }
}

// The whole of the period that runs across this midnight. The search is widened until it has both
// ends, so its time depends on the length of that period, and not of the log.
fn period_across(db: State, routes: [Route], midnight: Minute) -> Span? {
  claim (result is not none) == is_cut_off_across(db, routes, midnight)
  claim if result is some(whole) {
    whole.start < midnight < whole.end
      and not had_no_road(db, routes, whole.start - 1)
      and not had_no_road(db, routes, whole.end)
      and every minute in whole.start..whole.end { had_no_road(db, routes, minute) }
  }

  var reach = 24 * 60
  loop {
    window = Span { start: max(midnight - reach, earliest), end: min(midnight + reach, latest) }
    periods = records.periods(db, routes, window)
    found = try periods.first_where(it => it.start < midnight < it.end)
    if midnight - reach < found.start and found.end < midnight + reach { return found }
    reach *= 2
  }
}
