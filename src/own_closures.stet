// An officer can have a site too, and so supply the evidence for their own statement. This finds
// the closures that a request's client had a hand in, for the officer who decides on it.
import ../share/filing { Route }
import ../share/spans { Span }
import ./records
import ./state { Closure, State }

pub data OwnClosure { key id: Text, crossing: Text, span: Span }

// It's in force on one of the routes while that's in use in the window, and any version of it is
// the client's.
spec fn is_own(closure: Closure, client_id: Str, routes: [Route], window: Span) -> Bool {
  not closure.current.is_withdrawn
    and any route in routes {
      route.crossing_ids.has(closure.crossing_id)
        and route.dates.within(window) is some(used)
        and max(closure.current.span.start, used.start) < min(closure.current.span.end, used.end)
    }
    and (closure.current.officer_id == client_id
      or any version in closure.earlier { version.officer_id == client_id })
}

// It's such a closure, with its crossing and its times as they're now logged.
spec fn shows_own(
  db: State,
  it: OwnClosure,
  client_id: Str,
  routes: [Route],
  window: Span,
) -> Bool {
  db.closures.row(it.id) is some(closure)
    and is_own(closure, client_id, routes, window)
    and it.span == closure.current.span
    and db.crossings.row(closure.crossing_id)?.name == it.crossing
}

// `listed` has each such closure once, earliest first, and has no others.
pub spec fn are_listed(
  db: State,
  client_id: Str,
  routes: [Route],
  window: Span,
  listed: [OwnClosure],
) -> Bool {
  every it in listed { shows_own(db, it, client_id, routes, window) }
    and every id: Text {
      if db.closures.row(id) is some(closure) and is_own(closure, client_id, routes, window) {
        any it in listed { it.id == id }
      }
    }
    and every j in 0..listed.size {
      every i in 0..j {
        listed[i].id != listed[j].id and listed[i].span.start <= listed[j].span.start
      }
    }
}

pub fn find(db: State, client_id: Str, routes: [Route], window: Span) -> List<OwnClosure> {
  claim are_listed(db, client_id, routes, window, result)

  crossing_ids = crossings_of(routes)
  found = crossing_ids.flat_map(id => at_crossing(db, client_id, id, routes, window))
  prove every crossing_id in crossing_ids {
    every it in at_crossing(db, client_id, crossing_id, routes, window) { found.has(it) }
  }

  prove every id: Text {
    if db.closures.row(id) is some(closure) and is_own(closure, client_id, routes, window) {
      crossing_ids.has(closure.crossing_id)
        and any it in at_crossing(db, client_id, closure.crossing_id, routes, window) {
          it.id == id
        }
    }
  }

  once_in_order(found)
}

// Several routes may share a crossing, which only has to be looked up once.
fn crossings_of(routes: [Route]) -> List<Text> {
  claim every id: Text {
    result.has(id) == any route in routes { route.crossing_ids.has(id) }
  }

  Set.of(routes.flat_map(route => route.crossing_ids)).into_list()
}

// This drops repeats, since the store doesn't claim that a walk by an index has none.
fn once_in_order(found: [OwnClosure]) -> List<OwnClosure> {
  claim every it: OwnClosure { result.has(it) == found.has(it) }
  claim every j in 0..result.size {
    every i in 0..j {
      result[i] != result[j] and result[i].span.start <= result[j].span.start
    }
  }

  Set.of(found).into_list().sorted_by(it => (it.span.start, it.span.end))
}

fn at_crossing(
  db: State,
  client_id: Str,
  crossing_id: Str,
  routes: [Route],
  window: Span,
) -> List<OwnClosure> {
  claim every it in result { shows_own(db, it, client_id, routes, window) }
  claim every id: Text {
    if db.closures.row(id) is some(closure)
        and closure.crossing_id == crossing_id
        and is_own(closure, client_id, routes, window) {
      any it in result { it.id == id }
    }
  }

  crossing = db.crossings.get(crossing_id) else panic("no crossing is ever removed")
  in_use = routes
    .filter(route => route.crossing_ids.has(crossing_id))
    .filter_map(route => route.dates.within(window))
  records.closures_near(db, crossing_id, window)
    .filter(((_, closure)) => {
      closure.has_version_by(client_id) and in_use.any(used => used.overlaps(closure.current.span))
    })
    .map(((id, closure)) => OwnClosure { id, crossing: crossing.name, span: closure.current.span })
}
