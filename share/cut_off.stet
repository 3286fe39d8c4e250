// When a site was cut off, worked out from its routes and the closures of their crossings.
import ./route_dates { Dates }
import ./spans { Span, are_apart, covers }

pub data CrossingRecord { name: Text, closures: List<Span> }
pub data RouteRecord { name: Text, crossings: List<CrossingRecord>, dates: Dates = Dates {} }

// The periods when a site had no road out, and how long they come to.
pub data Tally { periods: List<Span> = [], minutes: Int = 0 }

pub spec fn is_blocked(route: RouteRecord, minute: Int) -> Bool {
  any crossing in route.crossings { covers(crossing.closures, minute) }
}

// With no route in use there's nothing to go by, so that doesn't count as cut off.
pub spec fn is_cut_off(routes: [RouteRecord], minute: Int) -> Bool {
  (any route in routes { route.dates.has(minute) }) and every route in routes {
    if route.dates.has(minute) { is_blocked(route, minute) }
  }
}

pub fn tally(routes: [RouteRecord], window: Span) -> Tally {
  claim every minute: Int {
    covers(result.periods, minute) == (window.has(minute) and is_cut_off(routes, minute))
  }

  claim are_apart(result.periods)
  claim result.minutes
    == range_list(window.start, window.end).count(minute => is_cut_off(routes, minute))

  // Nobody is given more hours than there were, or any at all while they had a road that can't
  // flood.
  claim 0 <= result.minutes <= window.minutes()
  claim every route in routes {
    if route.crossings.is_empty() {
      every minute: Int {
        not (route.dates.has(minute) and covers(result.periods, minute))
      }
    }
  }

  claim if any route in routes { route.crossings.is_empty() and route.dates == Dates {} } {
    result.minutes == 0
  }

  periods = cut_off_periods(routes, window)
  prove every period in periods {
    covers(periods, period.start) and covers(periods, period.end - 1)
  }

  proof spans.total_counts_each_minute_once(periods, window.start, window.end)
  Tally { periods, minutes: spans.total_minutes(periods) }
}

// A route that's in use is open in the gaps between its closures. A site is cut off in the gaps
// between the times when any route is open, or none is in use.
fn cut_off_periods(routes: [RouteRecord], window: Span) -> List<Span> {
  claim every minute: Int {
    covers(result, minute) == (window.has(minute) and is_cut_off(routes, minute))
  }

  claim are_apart(result)

  var open = List<Span>()
  for done, route in routes {
    invariant every minute: Int {
      covers(open, minute)
        == (window.has(minute) and any i in 0..done {
          routes[i].dates.has(minute) and not is_blocked(routes[i], minute)
        })
    }

    in_use = route.dates.within(window) else continue
    open.append(spans.gaps(route.closures(), in_use))
  }

  spans.gaps(open + route_dates.unused(routes.map(route => route.dates), window), window)
}

// The parts of the window in which it was in use and blocked.
pub fn RouteRecord.blocked(self, window: Span) -> List<Span> {
  in_use = @dates.within(window) else return []
  spans.merged(@closures(), in_use)
}

// The closures of all of its crossings.
pub fn RouteRecord.closures(self) -> List<Span> {
  claim every minute: Int { covers(result, minute) == is_blocked(self, minute) }

  @crossings.flat_map(crossing => crossing.closures)
}
