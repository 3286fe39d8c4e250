// Looks up the closures on a site's approved routes, and works out its hours from them.
import ../share/cut_off { CrossingRecord, RouteRecord }
import ../share/filing { Route }
import ../share/findings { Findings }
import ../share/oman_time
import ../share/period { Period }
import ../share/spans { Span, covers }
import ./account
import ./state { Approval, State }

// The log has a closure of this crossing that covers the minute and hasn't been withdrawn.
spec fn was_closed(db: State, crossing_id: Str, minute: Int) -> Bool {
  any id: Text {
    db.closures.row(id) is some(closure)
      and closure.crossing_id == crossing_id
      and not closure.current.is_withdrawn
      and closure.current.span.start <= minute < closure.current.span.end
  }
}

spec fn had_no_road(db: State, routes: [Route], minute: Int) -> Bool {
  routes.size > 0 and every route in routes {
    any id in route.crossing_ids { was_closed(db, id, minute) }
  }
}

pub fn findings(db: State, approval: Approval, period: Period) -> Findings {
  spec asked = period.span()
  spec approved = approval.filing.routes
  claim result.period == period
  claim every minute: Int {
    covers(result.tally.periods, minute)
      == (asked.has(minute) and had_no_road(db, approved, minute))
  }

  claim result.tally.minutes
    == range_list(asked.start, asked.end).count(minute => had_no_road(db, approved, minute))

  window = period.span()
  routes = approval.filing.routes.map(route => route_record(db, route, window))
  Findings {
    site: approval.filing.name,
    kind: approval.filing.kind,
    place: approval.filing.place,
    period,
    approved_by: account.name_of(db, approval.officer_id),
    approved_at: oman_time.minute_of(approval.at),
    routes,
    tally: cut_off.tally(routes, window),
  }
}

fn route_record(db: State, route: Route, window: Span) -> RouteRecord {
  claim every minute in window.start..window.end {
    cut_off.is_blocked(result, minute)
      == any id in route.crossing_ids { was_closed(db, id, minute) }
  }

  RouteRecord {
    name: route.name,
    crossings: route.crossing_ids.map(id => crossing_record(db, id, window)),
  }
}

fn crossing_record(db: State, id: Str, window: Span) -> CrossingRecord {
  claim every minute in window.start..window.end {
    covers(result.closures, minute) == was_closed(db, id, minute)
  }

  crossing = db.crossings.get(id) else panic("no crossing is ever removed")
  closures = closed_spans(db, id).filter(span => span.overlaps(window))
  CrossingRecord { name: crossing.name, closures: closures.sorted_by(span => span.start) }
}

// When the crossing was closed, by the closures that haven't been withdrawn.
pub fn closed_spans(db: State, crossing_id: Str) -> List<Span> {
  claim every minute: Int {
    covers(result, minute) == was_closed(db, crossing_id, minute)
  }

  logged = db.closures.all_with_key(it => it.crossing, crossing_id).to_list()
  prove every (id, closure) in logged {
    db.closures.row(id) == closure and closure.crossing_id == crossing_id
  }

  prove every id: Text {
    if db.closures.row(id) is some(closure) and closure.crossing_id == crossing_id {
      logged.has((id, closure))
    }
  }

  logged.filter(it => not it.1.current.is_withdrawn).map(it => it.1.current.span)
}
