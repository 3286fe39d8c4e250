// Looks up the closures on a site's approved routes, and works out its hours from them.
import time
import ../share/cut_off { CrossingRecord, RouteRecord }
import ../share/filing { Route }
import ../share/findings { Findings }
import ../share/oman_time
import ../share/period { Period }
import ../share/route_dates { Dates }
import ../share/spans { Span, are_apart, covers }
import ./account
import ./state { Approval, Closure, State }

// The log has a closure of this crossing that covers the minute and hasn't been withdrawn.
pub spec fn was_closed(db: State, crossing_id: Str, minute: Int) -> Bool {
  any id: Text {
    db.closures.row(id) is some(closure)
      and closure.crossing_id == crossing_id
      and not closure.current.is_withdrawn
      and closure.current.span.start <= minute < closure.current.span.end
  }
}

pub spec fn had_no_road(db: State, routes: [Route], minute: Int) -> Bool {
  (any route in routes { route.dates.has(minute) }) and every route in routes {
    if route.dates.has(minute) {
      any id in route.crossing_ids { was_closed(db, id, minute) }
    }
  }
}

// The log has a closure of this crossing with just these times, which hasn't been withdrawn.
spec fn is_logged(db: State, crossing_id: Str, span: Span) -> Bool {
  any id: Text {
    db.closures.row(id) is some(closure)
      and closure.crossing_id == crossing_id
      and not closure.current.is_withdrawn
      and closure.current.span == span
  }
}

// It has the register's name, and all of the log's closures that touch the window, and no others.
spec fn draws_crossing(db: State, drawn: CrossingRecord, id: Str, window: Span) -> Bool {
  db.crossings.row(id)?.name == drawn.name and every span: Span {
    drawn.closures.has(span)
      == (is_logged(db, id, span) and span.start < window.end and window.start < span.end)
  }
}

// Its closures are those that touch the part of the window in which it was in use.
spec fn draws_route(db: State, drawn: RouteRecord, route: Route, window: Span) -> Bool {
  in_use = route.dates.within(window) else return false
  drawn.name == route.name
    and drawn.dates == route.dates
    and drawn.crossings.size == route.crossing_ids.size
    and every i, id in route.crossing_ids { draws_crossing(db, drawn.crossings[i], id, in_use) }
}

pub fn findings(db: State, approval: Approval, period: Period) -> Findings {
  spec asked = period.span()
  spec filing = approval.filing
  spec approved = filing.routes
  spec used = approved.filter(route => route.dates.within(asked) is not none)
  claim result.period == period
  claim every minute: Int {
    covers(result.tally.periods, minute)
      == (asked.has(minute) and had_no_road(db, approved, minute))
  }

  claim result.tally.minutes
    == range_list(asked.start, asked.end).count(minute => had_no_road(db, approved, minute))

  // No minute is in two periods, and a stretch with no road out is never split.
  claim are_apart(result.tally.periods)

  // What's printed beside the hours is what was approved, and what's in the log.
  claim result.site == filing.name and result.kind == filing.kind and result.place == filing.place
  claim result.approved_by == (db.names.row(approval.officer_id) else "")
  claim result.approved_at == oman_time.minute_of(approval.at)
  claim result.has_dates == any route in approved { route.dates != Dates {} }
  claim result.has_exact_time_lines
  claim result.routes.size == used.size
    and every i, route in used { draws_route(db, result.routes[i], route, asked) }

  window = period.span()
  routes = route_records(db, approval.filing.routes, window)
  Findings {
    site: approval.filing.name,
    kind: approval.filing.kind,
    place: approval.filing.place,
    period,
    approved_by: account.name_of(db, approval.officer_id),
    approved_at: oman_time.minute_of(approval.at),
    routes,
    tally: cut_off.tally(routes, window),
    has_dates: approval.filing.routes.any(route => route.dates != Dates {}),
    has_exact_time_lines: true,
  }
}

// Just the periods with no road out, in a window that needn't be whole days.
pub fn periods(db: State, routes: [Route], window: Span) -> List<Span> {
  claim every minute: Int {
    covers(result, minute) == (window.has(minute) and had_no_road(db, routes, minute))
  }

  claim are_apart(result)

  cut_off.tally(route_records(db, routes, window), window).periods
}

// A route has no effect on the hours of a day when it wasn't in use: two lists that only differ in
// such routes give that day the same minutes.
pub proof fn unused_routes_have_no_effect(
  db: State,
  a: Approval,
  b: Approval,
  days: Period,
  day: time.Date,
) {
  require every route in a.filing.routes { is_out_of_use(route, day) or b.filing.routes.has(route) }
  require every route in b.filing.routes { is_out_of_use(route, day) or a.filing.routes.has(route) }
  claim if findings(db, a, days) returns by_a and findings(db, b, days) returns by_b {
    every minute in oman_time.start_of(day)..oman_time.end_of(day) {
      covers(by_a.tally.periods, minute) == covers(by_b.tally.periods, minute)
    }
  }

  prove every minute in oman_time.start_of(day)..oman_time.end_of(day) {
    had_no_road(db, a.filing.routes, minute) == had_no_road(db, b.filing.routes, minute)
  }
}

// On a day with no route in use, a site is never cut off.
pub proof fn no_route_no_hours(db: State, approval: Approval, days: Period, day: time.Date) {
  require every route in approval.filing.routes { is_out_of_use(route, day) }
  claim if findings(db, approval, days) returns found {
    every minute in oman_time.start_of(day)..oman_time.end_of(day) {
      not covers(found.tally.periods, minute)
    }
  }
}

// This compares days, where the hours go by minutes, so one slip can't be in both.
spec fn is_out_of_use(route: Route, day: time.Date) -> Bool {
  (route.dates.first is some(first) and day < first)
    or (route.dates.last is some(last) and last < day)
}

// A list that's still waiting counts for nothing, so a site with no approval has no findings.
pub spec fn are_by_approved_routes(
  db: State,
  site_id: Str,
  period: Period,
  found: Findings?,
) -> Bool {
  site = db.saved_site(site_id) else return false
  approval = site.approval else return found is none
  found == findings(db, approval, period)
}

fn route_records(db: State, routes: [Route], window: Span) -> List<RouteRecord> {
  claim every minute in window.start..window.end {
    cut_off.is_cut_off(result, minute) == had_no_road(db, routes, minute)
  }

  routes
    .filter(route => route.dates.within(window) is not none)
    .map(route => route_record(db, route, window))
}

fn route_record(db: State, route: Route, window: Span) -> RouteRecord {
  proved require route.dates.within(window) is not none
  claim draws_route(db, result, route, window)
  claim every minute in window.start..window.end {
    if route.dates.has(minute) {
      cut_off.is_blocked(result, minute)
        == any id in route.crossing_ids { was_closed(db, id, minute) }
    }
  }

  in_use = route.dates.within(window) else panic("it's in use for some of the window")
  RouteRecord {
    name: route.name,
    crossings: route.crossing_ids.map(id => crossing_record(db, id, in_use)),
    dates: route.dates,
  }
}

fn crossing_record(db: State, id: Str, window: Span) -> CrossingRecord {
  claim draws_crossing(db, result, id, window)
  claim every minute in window.start..window.end {
    covers(result.closures, minute) == was_closed(db, id, minute)
  }

  crossing = db.crossings.get(id) else panic("no crossing is ever removed")
  closures = closed_spans(db, id, window)
  CrossingRecord { name: crossing.name, closures: closures.sorted_by(span => span.start) }
}

// The crossing's closures that touch the window, and haven't been withdrawn.
pub fn closed_spans(db: State, crossing_id: Str, window: Span) -> List<Span> {
  claim every span: Span {
    result.has(span) == (is_logged(db, crossing_id, span) and span.overlaps(window))
  }

  claim every minute in window.start..window.end {
    covers(result, minute) == was_closed(db, crossing_id, minute)
  }

  nearby = closures_near(db, crossing_id, window)
  nearby.map(it => it.1.current.span).filter(span => span.overlaps(window))
}

// Has each one that touches the window, and few others, however long the log is.
pub fn closures_near(db: State, crossing_id: Str, window: Span) -> List<(Text, Closure)> {
  claim every (id, closure) in result {
    db.closures.row(id) == closure
      and closure.crossing_id == crossing_id
      and not closure.current.is_withdrawn
  }

  claim every id: Text {
    if db.closures.row(id) is some(closure)
        and closure.crossing_id == crossing_id
        and not closure.current.is_withdrawn
        and closure.current.span.overlaps(window) {
      result.has((id, closure))
    }
  }

  brief = db.closures
    .all_by(it => it.brief)
    .from((crossing_id, window.start - state.longest_brief_closure))
    .before((crossing_id, window.end))
    .to_list()
  lengthy = db.closures.all_with_key(it => it.lengthy, crossing_id).to_list()
  prove every id: Text {
    if db.closures.row(id) is some(closure)
        and closure.crossing_id == crossing_id
        and not closure.current.is_withdrawn
        and closure.current.span.overlaps(window) {
      if closure.current.span.minutes() <= state.longest_brief_closure {
        brief.has((id, closure))
      } else {
        lengthy.has((id, closure))
      }
    }
  }

  brief + lengthy
}
