// A scene whose routes and closures each test chooses for itself. Its steps take days and times in
// 2026, as in "04-14" and "04-14T18:00".
import server/scenarios { TestClient }
import ../share/filing { Route }
import ../share/findings { Findings }
import ../share/oman_time { day }
import ./account { joined, signed_in }
import ./closures { add_closure, correct_times }
import ./crossings { add_crossing }
import ./hours
import ./requests { request_days }
import ./route_changes { Effect }
import ./sites { add_site, route, send_routes, site_seen_by }
import ./statements { issue_as }

// The register has a ford and a gully, and the farm is Ann's.
pub data Valley { officer: TestClient, ann: TestClient, farm: Text, ford: Text, gully: Text }

// The farm is yet to be approved, and the log is empty.
pub fn Valley.new() -> Valley {
  (officer, ann) = (signed_in("admin"), joined("ann"))
  (ford, gully) = (add_crossing(officer, "Ford"), add_crossing(officer, "Gully"))
  Valley { officer, ann, farm: add_site(ann, "Farm", [[]]), ford, gully }
}

// The farm's only approved route is the road over the ford, which has these closures.
pub fn Valley.with_road(closures: [(Str, Str)] = []) -> Valley {
  valley = Valley()
  valley.approve([valley.road()])
  for (closed, reopened) in closures { _ = valley.close(valley.ford, closed, reopened) }
  valley
}

fn in_2026(written: Str) -> Text {
  if written.is_empty() { "" } else { "2026-{written}" }
}

// ## Routes

pub fn Valley.road(self, first: Str = "", last: Str = "") -> Route {
  route("Road", [copy @ford], first: in_2026(first), last: in_2026(last))
}

pub fn Valley.track(self, first: Str = "", last: Str = "") -> Route {
  route("Track", [copy @gully], first: in_2026(first), last: in_2026(last))
}

pub fn bridge(first: Str) -> Route { route("Bridge", [], first: in_2026(first)) }

pub fn Valley.send(self, routes: [Route]) { send_routes(@ann, @farm, routes) }

pub fn Valley.approve(self, routes: [Route]) {
  @send(routes)
  @officer.send(Server.sites.approve(site_seen_by(@officer, @farm)))
}

pub fn Valley.send_back(self, reason: Str) {
  @officer.send(Server.sites.send_back(site_seen_by(@officer, @farm), reason))
}

pub fn Valley.withdraw_approval(self, reason: Str) {
  @officer.send(Server.sites.withdraw_approval(site_seen_by(@officer, @farm), reason))
}

// The advice that the officer gets on the latest list.
pub fn Valley.effect(self) -> Effect? {
  @officer.send(Server.route_changes.effect(site_seen_by(@officer, @farm).value))
}

// ## Closures

pub fn Valley.close(self, crossing_id: Str, closed: Str, reopened: Str) -> Text {
  add_closure(@officer, crossing_id, in_2026(closed), in_2026(reopened))
}

pub fn Valley.correct(self, closure_id: Str, closed: Str, reopened: Str) {
  correct_times(@officer, closure_id, in_2026(closed), in_2026(reopened))
}

// ## Hours and statements

pub fn Valley.found(self, first: Str = "01-01", last: Str = "12-31") -> Findings {
  @ann.send(Server.hours.between(@farm, day(in_2026(first)), day(in_2026(last))))
    else panic("it's approved")
}

pub fn Valley.request(self, first: Str, last: Str) -> Text {
  request_days(@ann, @farm, in_2026(first), in_2026(last))
}

// Ann requests those days, and the officer issues their statement.
pub fn Valley.issue(self, first: Str, last: Str) -> Text {
  id = @request(first, last)
  issue_as(@officer, id)
  id
}
