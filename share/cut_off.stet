// When a site was cut off, worked out from its routes and the closures of their crossings.
import ./spans { Span, are_apart, covers }

pub data CrossingRecord { name: Text, closures: List<Span> }
pub data RouteRecord { name: Text, crossings: List<CrossingRecord> }

// The periods when a site had no road out, and how long they come to.
pub data Tally { periods: List<Span> = [], minutes: Int = 0 }

pub spec fn is_blocked(route: RouteRecord, minute: Int) -> Bool {
  any crossing in route.crossings { covers(crossing.closures, minute) }
}

// The brief's rule. With no routes there's nothing to go by, so that doesn't count as cut off.
pub spec fn is_cut_off(routes: [RouteRecord], minute: Int) -> Bool {
  routes.size > 0 and every route in routes { is_blocked(route, minute) }
}

pub fn tally(routes: [RouteRecord], window: Span) -> Tally {
  claim every minute: Int {
    covers(result.periods, minute) == (window.has(minute) and is_cut_off(routes, minute))
  }

  claim are_apart(result.periods)
  claim result.minutes
    == range_list(window.start, window.end).count(minute => is_cut_off(routes, minute))

  // Nobody is given more hours than there were, or any at all while they had a road that can't
  // flood.
  claim 0 <= result.minutes <= window.minutes()
  claim if any route in routes { route.crossings.is_empty() } { result.minutes == 0 }

  periods = cut_off_periods(routes, window)
  prove every period in periods {
    covers(periods, period.start) and covers(periods, period.end - 1)
  }

  proof spans.total_counts_each_minute_once(periods, window.start, window.end)
  Tally { periods, minutes: spans.total_minutes(periods) }
}

// A route is open in the gaps between its closures, and a site is cut off in the gaps between the
// times when any route is open.
fn cut_off_periods(routes: [RouteRecord], window: Span) -> List<Span> {
  claim every minute: Int {
    covers(result, minute) == (window.has(minute) and is_cut_off(routes, minute))
  }

  claim are_apart(result)

  if routes.is_empty() { return [] }
  var open = List<Span>()
  for done, route in routes {
    invariant every minute: Int {
      covers(open, minute)
        == (window.has(minute) and any i in 0..done { not is_blocked(routes[i], minute) })
    }

    open.append(spans.gaps(route.closures(), window))
  }

  spans.gaps(open, window)
}

// The closures of all of its crossings.
pub fn RouteRecord.closures(self) -> List<Span> {
  claim every minute: Int { covers(result, minute) == is_blocked(self, minute) }

  @crossings.flat_map(crossing => crossing.closures)
}
