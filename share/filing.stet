// What a client lists about a site. An officer approves all of it together, so that an approved set
// of routes can't be moved to another place by renaming the site.
import time
import ./period { Period }
import ./route_dates { Dates }
import ./wording { Name }

pub const max_routes = 12
const max_crossings = 20

pub table SiteKind | label: Str {
  farm             | "Farm"
  work_site        | "Work site"
}

pub type CrossingIds = List<Text>
  where it.size <= max_crossings, "A route can have up to 20 crossings."

// A way to the main road. It's blocked while any of its crossings is closed. The form picks `id`,
// which only tells the rows apart while they're being edited.
pub data Route { key id: Int, name: Name, crossing_ids: CrossingIds = [], dates: Dates = Dates {} }

pub data Filing { name: Name, kind: SiteKind = :farm, place: Name, routes: List<Route> }

pub fn Filing.first_day_without_route(self, days: Period) -> time.Date? {
  claim (result is none) == every minute in days.span().start..days.span().end {
    any route in @routes { route.dates.has(minute) }
  }

  route_dates.first_unused_day(@routes.map(route => route.dates), days)
}

spec fn are_same_set(a: [Text], b: [Text]) -> Bool {
  every id: Text { a.has(id) == b.has(id) }
}

// Each of the other's routes is one of its own, whatever it's called.
pub spec fn Filing.has_routes_of(self, other: Filing) -> Bool {
  every wanted in other.routes {
    any route in @routes { are_same_set(route.crossing_ids, wanted.crossing_ids) }
  }
}

// All that the hours depend on, in an order that doesn't depend on how it was listed.
pub fn Filing.crossing_sets(self) -> List<List<Text>> {
  claim every route in @routes {
    any set in result { are_same_set(set, route.crossing_ids) }
  }

  claim every set in result {
    any route in @routes { are_same_set(set, route.crossing_ids) }
  }

  sets = @routes.map(route => route.crossing_ids.sorted())
  prove every i, route in @routes { are_same_set(sets[i], route.crossing_ids) }
  sets.sorted()
}
