import test_tabs { BrowserTab, css }
import server/scenarios { becomes_true }
import ../share/oman_time { at, day }
import ../share/period { days }
import ../share/spans { span }
import ./account { joined, signed_in }
import ./closures { add_closure, correct_times, withdraw_closure }
import ./crossings { add_crossing }
import ./main { play }
import ./sites { add_site, approved_site, route, routes_over, send_routes, site_seen_by }
import ./site_lists
import ./storm { february_storm }
import ./valley { Valley, bridge }

with scenarios

test "each range ends today in Oman" {
  late_evening = day("2027-02-28").start_of_day() + 21h
  expect Range.past_month.up_to(late_evening) == days("2027-01-31", "2027-03-01")
  expect Range.past_year.up_to(late_evening) == days("2026-03-02", "2027-03-01")
  expect Range.all_records.up_to(late_evening) == days("2000-01-01", "2027-03-01")
}

test "the hours follow the log, and a second report of the same flood adds none" {
  play(() => {
    storm = february_storm()
    expect storm.ann.send(Server.hours.of_site(storm.farm, :past_year))?.tally.periods == some([
      span(at("2027-02-09T12:00"), at("2027-02-09T20:00")),
      span(at("2027-02-09T22:30"), at("2027-02-10T04:00")),
    ])
    _ = add_closure(storm.officer, storm.dip, "2027-02-09T15:00", "2027-02-10T03:00")
    expect storm.minutes() == 810
    correct_times(storm.officer, storm.culvert_closure, "2027-02-09T13:00", "2027-02-09T20:00")
    expect storm.minutes() == 750
    withdraw_closure(storm.officer, storm.culvert_closure)
    expect storm.minutes() == 330
  })
}

test "routes only count while they're approved" {
  play(() => {
    storm = february_storm()
    (officer, ann, farm) = (storm.officer, storm.ann, storm.farm)
    send_routes(ann, farm, routes_over([[storm.ford, storm.dip]]))
    expect storm.minutes() == 810
    officer.send(Server.sites.send_back(site_seen_by(officer, farm), "The culvert is still there."))
    expect storm.minutes() == 810
    send_routes(ann, farm, routes_over([[storm.ford, storm.dip]]))
    officer.send(Server.sites.approve(site_seen_by(officer, farm)))
    expect storm.minutes() == 18 * 60
    officer.send(Server.sites.withdraw_approval(site_seen_by(officer, farm), "A road is missing."))
    expect storm.minutes() is none

    (new, ninth) = (add_site(ann, "New", [[storm.ford]]), day("2027-02-09"))
    expect ann.send(Server.hours.of_site(new, :past_year)) is none
    expect ann.send(Server.hours.between(new, ninth, ninth)) is none
    expect ann.send(Server.site_lists.mine())[1].past_year is none
  })
}

test "the closures that are drawn are those in force on the days, with their whole times" {
  play(() => {
    storm = february_storm()
    (officer, tenth) = (storm.officer, day("2027-02-10"))
    _ = add_closure(officer, storm.ford, "2027-02-09T23:00", "2027-02-10T00:00")
    _ = add_closure(officer, storm.ford, "2027-02-11T00:00", "2027-02-11T01:00")
    _ = add_closure(officer, storm.dip, "2027-02-09T09:00", "2027-02-10T00:01")
    withdraw_closure(
      officer,
      add_closure(officer, storm.ford, "2027-02-10T05:00", "2027-02-10T06:00"),
    )

    found = storm.ann.send(Server.hours.between(storm.farm, tenth, tenth)) else panic("approved")
    crossings = found.routes.flat_map(route => route.crossings)
    expect crossings.map(it => it.name) == ["Ford", "Dip", "Culvert"]
    expect crossings[0].closures.is_empty()
    expect crossings[1].closures == [
      span(at("2027-02-09T09:00"), at("2027-02-10T00:01")),
      span(at("2027-02-09T14:00"), at("2027-02-10T04:00")),
    ]
    expect crossings[2].closures == [span(at("2027-02-09T22:30"), at("2027-02-10T10:00"))]
  })
}

// One that lasts up to 14 days is looked up by its start, and a correction can move it past that.
test "a closure counts on its last day, however long before that it began" {
  play(() => {
    (officer, ann, last_day) = (signed_in("admin"), joined("ann"), day("2027-02-15"))
    ford = add_crossing(officer, "Ford")
    farm = approved_site(ann, officer, "Farm", [[ford]])
    id = add_closure(officer, ford, "2027-02-14T00:00", "2027-02-15T00:01")
    for closed in ["2027-02-01T00:01", "2027-02-01T00:00", "2000-01-01T00:00", "2027-02-15T00:00"] {
      correct_times(officer, id, closed, "2027-02-15T00:01")
      expect ann.send(Server.hours.between(farm, last_day, last_day))?.tally.minutes == 1
      expect add_closure(officer, ford, closed, "2027-02-15T00:01") fails e
        and e.message.contains("already in the log")
    }
  })
}

test "a new bridge only takes away the hours from its first day, once that's approved" {
  play(() => {
    valley = Valley()
    _ = valley.close(valley.ford, "04-14T18:00", "04-16T06:00")
    _ = valley.close(valley.ford, "10-03T06:00", "10-03T18:00")
    april = span(at("2026-04-14T18:00"), at("2026-04-16T06:00"))
    valley.approve([valley.road(), bridge("09-01")])
    expect valley.found().tally.periods == [april]

    valley.send([valley.road(), bridge("04-15")])
    expect valley.found().tally.periods == [april]
    valley.approve([valley.road(), bridge("04-15")])
    expect valley.found().tally.periods == [span(april.start, at("2026-04-15T00:00"))]
  })
}

test "a period that runs across a change of routes at midnight is one period" {
  play(() => {
    valley = Valley()
    valley.approve([valley.road(last: "04-14"), valley.track(first: "04-15")])
    _ = valley.close(valley.ford, "04-14T20:00", "04-15T09:00")
    _ = valley.close(valley.gully, "04-14T10:00", "04-15T03:00")
    expect valley.found().tally.periods == [span(at("2026-04-14T20:00"), at("2026-04-15T03:00"))]
  })
}

test "days with no route have no hours" {
  play(() => {
    valley = Valley()
    _ = valley.close(valley.ford, "04-14T18:00", "04-16T06:00")
    valley.approve([valley.road(first: "04-15")])
    expect valley.found().tally.periods == [span(at("2026-04-15T00:00"), at("2026-04-16T06:00"))]
    expect valley.found(last: "04-14").tally.minutes == 0
    valley.approve([valley.road(first: "04-15", last: "04-15")])
    expect valley.ann.send(Server.site_lists.mine())[0].past_year?.minutes == 24 * 60
  })
}

test "the hours come with just the routes in use, and the closures that touch that use" {
  play(() => {
    valley = Valley()
    valley.approve([valley.road(last: "04-14"), valley.track(first: "04-15"), bridge("04-16")])
    _ = valley.close(valley.ford, "04-15T00:00", "04-15T09:00")
    _ = valley.close(valley.gully, "04-14T20:00", "04-15T00:00")
    _ = valley.close(valley.gully, "04-14T22:00", "04-15T00:01")

    routes = valley.found(first: "04-14", last: "04-15").routes
    expect routes.map(it => it.name) == ["Road", "Track"] and routes[0].closures().is_empty()
    expect routes[1].closures() == [span(at("2026-04-14T22:00"), at("2026-04-15T00:01"))]
    expect valley.found(last: "04-14").routes == [routes[0]]
  })
}

test "another client can't ask for a site's hours" {
  play(() => {
    (farm, bo, ninth) = (february_storm().farm, joined("bo"), day("2027-02-09"))
    expect bo.send(Server.hours.of_site(farm, :past_year)) fails e and e.kind is :not_found
    expect bo.send(Server.hours.between(farm, ninth, ninth)) fails e and e.kind is :not_found
  })
}

// ## Through the page

test "a site's screen has its totals and floods for the chosen range" with test_tabs {
  play(() => {
    storm = february_storm()
    _ = add_closure(storm.officer, storm.ford, "2026-11-03T08:00", "2026-11-03T12:00")
    for crossing in [storm.dip, storm.culvert] {
      _ = add_closure(storm.officer, crossing, "2025-04-14T23:00", "2025-04-15T09:05")
    }

    tab = storm.ann.open_tab("/sites/{storm.farm}")
    (stats, floods) = (css(".stats dd"), css("summary span"))
    expect tab.texts(stats) == ["13 h 30 min", "2", "8 h"]
    expect tab.texts(floods) == [
      "Flood of 9–10 Feb 2027",
      "Cut off for 13 h 30 min",
      "Flood of 3 Nov 2026",
      "Never cut off",
    ]
    expect tab.texts(css(".periods td")) == [
      "9 Feb 2027, 12:00", "9 Feb 2027, 20:00", "8 h",
      "9 Feb 2027, 22:30", "10 Feb 2027, 04:00", "5 h 30 min",
    ]

    tab.click("All records")
    expect tab.texts(stats) == ["23 h 35 min", "3", "10 h 5 min"]
    tab.click("30 days")
    expect tab.texts(floods).size == 2
    withdraw_closure(storm.officer, storm.culvert_closure)
    expect becomes_true(15s, () => tab.texts(stats) == ["5 h 30 min", "1", "5 h 30 min"])
  })
}

// A scene's 30 days begin on 31 January.
test "a flood that the range cuts short says so, and isn't offered for a statement" with test_tabs {
  play(() => {
    (officer, ann) = (signed_in("admin"), joined("ann"))
    ford = add_crossing(officer, "Ford")
    _ = add_closure(officer, ford, "2027-01-29T20:00", "2027-01-31T02:00")
    tab = ann.open_tab("/sites/{approved_site(ann, officer, "Farm", [[ford]])}")
    expect tab.texts(css(".flood button")) == ["Request a statement for 29–31 Jan 2027"]

    tab.click("30 days")
    expect tab.texts(css(".flood button")).is_empty()
    expect tab.texts(css("summary span"))
      == ["Flood of 31 Jan 2027, which may have begun earlier", "Cut off for 2 h"]
    expect tab.has_text(css(".flood"), "Choose a longer range")
  })
}

// The heading of each flood that's shown with no warning, with its hours.
fn whole_floods(tab: BrowserTab) -> List<Text> {
  tab.texts(css("summary")).filter(it => not it.contains("may have begun earlier"))
}

// A flood can also cross that midnight in a lull, when none of its closures does.
test "a flood that's shown as whole reads the same in every range" with test_tabs {
  play(() => {
    (officer, ann) = (signed_in("admin"), joined("ann"))
    ford = add_crossing(officer, "Ford")
    farm = approved_site(ann, officer, "Farm", [[ford]])
    _ = add_closure(officer, ford, "2027-02-09T10:00", "2027-02-09T16:00")
    reopened = each("30T11:59", "30T12:00", "30T23:00", "31T00:00", "31T00:01")
    closed_again = each("31T00:00", "31T06:00", "31T12:00", "31T12:01")
    _ = add_closure(officer, ford, "2027-01-30T08:00", "2027-01-{reopened}")
    _ = add_closure(officer, ford, "2027-01-{closed_again}", "2027-01-31T20:00")

    tab = ann.open_tab("/sites/{farm}?range=all_records")
    all = whole_floods(tab)
    tab.click("30 days")
    recent = whole_floods(tab)
    expect recent == all[..recent.size]

    // After a quiet half day, there's nothing to warn of.
    expect recent.size >= if closed_again == "31T12:01" and reopened != "31T00:01" { 2 } else { 1 }
  })
}

test "a flood is only made of what closed a route that was in use" with test_tabs {
  play(() => {
    valley = Valley()
    valley.approve([valley.road(last: "04-14"), valley.road(first: "04-16")])
    _ = valley.close(valley.ford, "04-14T18:00", "04-16T06:00")
    _ = valley.close(valley.ford, "04-15T06:00", "04-15T09:00")
    tab = valley.ann.open_tab("/sites/{valley.farm}")
    expect tab.texts(css("summary span"))
      == ["Flood of 16 Apr 2026", "Cut off for 6 h", "Flood of 14 Apr 2026", "Cut off for 6 h"]
    expect tab.texts(css(".flood button")) == ["Request a statement for 16 Apr 2026"]
  })
}

test "a site whose crossings have never closed says so" with test_tabs {
  play(() => {
    (officer, ann) = (signed_in("admin"), joined("ann"))
    id = approved_site(ann, officer, "Farm", [[add_crossing(officer, "Ford")]])
    tab = ann.open_tab("/sites/{id}")
    expect tab.texts(css(".stats dd")) == ["0 h", "0", "0 h"]
    expect tab.is_visible("No crossing on these routes was closed in this time.")
  })
}
