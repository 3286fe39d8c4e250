// What a client lists about a site. An officer approves all of it together, so that an approved set
// of routes can't be moved to another place by renaming the site.
import ./wording { Name }

pub const max_routes = 12
const max_crossings = 20

pub table SiteKind | label: Str {
  farm             | "Farm"
  work_site        | "Work site"
}

pub type CrossingIds = List<Text>
  where it.size <= max_crossings, "A route can have up to 20 crossings."

// A way to the main road. It's blocked while any of its crossings is closed. The form picks `id`,
// which only tells the rows apart while they're being edited.
pub data Route { key id: Int, name: Name, crossing_ids: CrossingIds = [] }

pub data Filing { name: Name, kind: SiteKind = :farm, place: Name, routes: List<Route> }

// All that the hours depend on, in an order that doesn't depend on how it was listed.
pub fn Filing.crossing_sets(self) -> List<List<Text>> {
  @routes.map(route => route.crossing_ids.sorted()).sorted()
}
