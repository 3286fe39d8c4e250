// An officer can have a site too, and so supply the evidence for their own statement. This finds
// the closures that a request's client had a hand in, for the officer who decides on it.
import ../share/filing { Route }
import ../share/spans { Span }
import ./records
import ./state { Closure, State }

pub data OwnClosure { key id: Text, crossing: Text, span: Span }

// It's in force on one of the routes for some of the window, and any version of it is the client's.
spec fn is_own(closure: Closure, client_id: Str, routes: [Route], window: Span) -> Bool {
  not closure.current.is_withdrawn
    and max(closure.current.span.start, window.start) < min(closure.current.span.end, window.end)
    and any route in routes { route.crossing_ids.has(closure.crossing_id) }
    and (closure.current.officer_id == client_id
      or any version in closure.earlier { version.officer_id == client_id })
}

// `listed` has each such closure once, earliest first, as it's now logged, and has no others.
pub spec fn are_listed(
  db: State,
  client_id: Str,
  routes: [Route],
  window: Span,
  listed: [OwnClosure],
) -> Bool {
  every it in listed {
    db.closures.row(it.id) is some(closure)
      and is_own(closure, client_id, routes, window)
      and it.span == closure.current.span
      and db.crossings.row(closure.crossing_id)?.name == it.crossing
  }
    and every id: Text {
      if db.closures.row(id) is some(closure) and is_own(closure, client_id, routes, window) {
        any it in listed { it.id == id }
      }
    }
    and every j in 0..listed.size {
      every i in 0..j {
        listed[i].id != listed[j].id and listed[i].span.start <= listed[j].span.start
      }
    }
}

pub fn find(db: State, client_id: Str, routes: [Route], window: Span) -> List<OwnClosure> {
  claim are_listed(db, client_id, routes, window, result)

  // Several routes may share a crossing.
  crossing_ids = Set.of(routes.flat_map(route => route.crossing_ids)).into_list()
  found = crossing_ids.flat_map(id => at_crossing(db, client_id, id, window))
  found.sorted_by(it => (it.span.start, it.span.end, it.id[..]))
}

fn at_crossing(db: State, client_id: Str, crossing_id: Str, window: Span) -> List<OwnClosure> {
  crossing = db.crossings.get(crossing_id) else panic("no crossing is ever removed")
  records.closures_near(db, crossing_id, window)
    .filter(
      ((_, closure)) => closure.current.span.overlaps(window) and closure.has_version_by(client_id)
    )
    .map(((id, closure)) => OwnClosure { id, crossing: crossing.name, span: closure.current.span })
}
