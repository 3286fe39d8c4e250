// What a client lists about a site. An officer approves all of it together, so that an approved set
// of routes can't be moved to another place by renaming the site.
import time
import ./period { Period }
import ./route_dates { Dates }
import ./spans { Span }
import ./wording { Name }

pub const max_routes = 12
const max_crossings = 20

pub table SiteKind | label: Str {
  farm             | "Farm"
  work_site        | "Work site"
}

pub type CrossingIds = List<Text>
  where it.size <= max_crossings, "A route can have up to 20 crossings."

// A way to the main road. It's blocked while any of its crossings is closed. The form picks `id`,
// which only tells the rows apart while they're being edited.
pub data Route { key id: Int, name: Name, crossing_ids: CrossingIds = [], dates: Dates = Dates {} }

pub data Filing { name: Name, kind: SiteKind = :farm, place: Name, routes: List<Route> }

pub fn Filing.first_day_without_route(self, days: Period) -> time.Date? {
  claim (result is none) == every minute in days.span().start..days.span().end {
    any route in @routes { route.dates.has(minute) }
  }

  claim if result is some(day) {
    midnight = day.day_number() * 24 * 60
    days.span().has(midnight)
      and every route in @routes { not route.dates.has(midnight) }
      and every minute in days.span().start..midnight {
        any route in @routes { route.dates.has(minute) }
      }
  }

  route_dates.first_unused_day(@routes.map(route => route.dates), days)
}

spec fn are_same_set(a: [Text], b: [Text]) -> Bool {
  every id: Text { a.has(id) == b.has(id) }
}

// Each route that the other has in use at that minute is one that it has in use too, whatever it's
// called.
pub spec fn Filing.has_routes_of(self, other: Filing, minute: Int) -> Bool {
  every wanted in other.routes {
    if wanted.dates.has(minute) {
      any route in @routes {
        route.dates.has(minute) and are_same_set(route.crossing_ids, wanted.crossing_ids)
      }
    }
  }
}

// On each of the days, the two have the same sets of crossings in use.
pub fn Filing.has_same_routes(self, other: Filing, days: Period) -> Bool {
  claim result == every minute in days.span().start..days.span().end {
    @has_routes_of(other, minute) and other.has_routes_of(self, minute)
  }

  other.routes.all(route => @has_route_like(route, days.span()))
    and @routes.all(route => other.has_route_like(route, days.span()))
}

// Whenever `wanted` is in use in the window, so is some route of its own over the same crossings.
fn Filing.has_route_like(self, wanted: Route, window: Span) -> Bool {
  claim result == every minute in window.start..window.end {
    if wanted.dates.has(minute) {
      any route in @routes {
        route.dates.has(minute) and are_same_set(route.crossing_ids, wanted.crossing_ids)
      }
    }
  }

  in_use = wanted.dates.within(window) else return true
  alike = @routes.filter(route => route.has_same_crossings(wanted))
  missing = route_dates.unused(alike.map(route => route.dates), in_use)
  prove if missing.first() is some(gap) { spans.covers(missing, gap.start) }
  missing.is_empty()
}

fn Route.has_same_crossings(self, other: Route) -> Bool {
  claim result == are_same_set(@crossing_ids, other.crossing_ids)

  @crossing_ids.all(id => other.crossing_ids.has(id))
    and other.crossing_ids.all(id => @crossing_ids.has(id))
}
