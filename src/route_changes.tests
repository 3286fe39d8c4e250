import test_tabs { css }
import server/scenarios { anonymous, becomes_true, wait }
import ./closures { add_closure }
import ./main { play }
import ./requests { request_days }
import ./sites { approved_site, route, site_seen_by }
import ./statements { issue_as }
import ./valley { Valley, bridge }
import ./warnings { expect_warnings, routes_warning }

with scenarios

test "there's only advice on a waiting change to an approved list, as it was shown" {
  play(() => {
    valley = Valley()
    (officer, farm) = (valley.officer, valley.farm)
    expect valley.effect() is none
    valley.approve([valley.road()])
    expect valley.effect() is none

    valley.send([valley.track()])
    shown = Server.route_changes.effect(site_seen_by(officer, farm).value)
    expect officer.send(shown) == Effect { added_minutes: 0, removed_minutes: 0, flagged: [] }
    expect valley.ann.send(shown) fails e and e.kind is :forbidden
    expect anonymous().send(shown) fails e and e.kind is :signed_out
    valley.send([valley.track(first: "04-15")])
    expect officer.send(shown) is none
    valley.send_back("The road is still there.")
    expect valley.effect() is none
  })
}

test "the advice covers the oldest and newest closures, and only statements that it newly flags" {
  play(() => {
    valley = Valley()
    Valley { officer, ann, ford, gully, .. } = valley
    _ = add_closure(officer, ford, "2000-01-01T00:00", "2000-01-01T00:07")
    _ = add_closure(officer, gully, "2027-03-01T12:00", "2027-03-01T12:30")
    valley.approve([valley.road()])
    _ = valley.issue("04-14", "04-14")  // The next approval flags this one.
    _ = valley.issue("04-16", "04-16")  // The change leaves this one alone.
    flagged = valley.issue("04-15", "04-16")
    _ = valley.request("04-15", "04-15")
    yard = approved_site(ann, officer, "Yard", [[copy ford]])
    issue_as(officer, request_days(ann, yard, "2026-04-15", "2026-04-15"))
    valley.approve([valley.road(), route("Bridge", [], first: "2026-04-14", last: "2026-04-14")])

    valley.send([valley.road(first: "04-16", last: "04-30"), valley.track(first: "05-01")])
    expect valley.effect() == Effect {
      added_minutes: 30,
      removed_minutes: 7,
      flagged: [FlaggedStatement { id: flagged, number: "S-00003" }],
    }
  })
}

test "the advice lists a statement once, if it gains either warning" {
  play(() => {
    valley = Valley.with_road()
    _ = valley.close(valley.ford, "04-10T18:00", "04-16T06:00")
    _ = valley.close(valley.ford, "05-10T18:00", "05-16T06:00")
    ids = ["04-11", "04-12", "04-15", "05-11", "05-15", "06-01"].map(it => valley.issue(it, it))

    // The first now has the warning about routes, and those of May the one about lines.
    routes = [valley.road(), route("Lane", [valley.ford, valley.gully], last: "2026-04-11")]
    valley.approve(routes)
    _ = valley.close(valley.ford, "05-10T12:00", "05-10T18:00")

    ferries = ["2026-04-15", "2026-05-15"].map(it => route("Ferry", [], first: it, last: it))
    valley.send(ferries + routes)
    expect valley.effect()?.flagged.map(it => it.id) == some([ids[0], ids[1], ids[2], ids[4]])
  })
}

// ## Through the page

// What it adds, what it takes away, and which statements it flags.
const advice = css("#effect dd")

test "an officer sees what a new bridge takes away, and which statements an earlier date flags"
    with test_tabs {
  play(() => {
    valley = Valley.with_road()
    _ = valley.close(valley.ford, "04-14T18:00", "04-16T06:00")
    _ = valley.close(valley.ford, "10-03T06:00", "10-03T18:00")
    first = valley.issue("04-14", "04-16")
    valley.send([valley.road(), bridge("09-01")])
    (address, floods) = ("/sites/{valley.farm}", css("summary span"))
    office = valley.officer.open_tab(address)
    expect office.texts(advice) == ["0 h", "12 h", "None"]
    office.click("Approve these routes")
    expect office.count(css("#effect")) == 0
    expect office.texts(floods)
      == ["Flood of 3 Oct 2026", "Never cut off", "Flood of 14–16 Apr 2026", "Cut off for 36 h"]
    second = valley.issue("04-14", "04-16")
    for id in [first, second] { expect_warnings(valley, id, "36 h", []) }

    valley.send([valley.road(), bridge("04-15")])
    tab = valley.ann.open_tab(address)
    expect tab.texts(css(".cut-off-total")) == ["36 h"] and tab.count(css("#effect")) == 0
    expect not tab.received_text().contains("removed_minutes")
    office.reload()
    expect office.texts(advice) == ["0 h", "30 h", "S-00001, S-00002"]
    office.click("S-00002")
    expect office.address() == "/statements/{second}"
    office.visit(address)
    office.click("Approve these routes")
    expect valley.found().tally.periods.map(it => (oman_time.text(it.start), it.minutes()))
      == [("14 Apr 2026, 18:00", 6 * 60)]
    for id in [first, second] { expect_warnings(valley, id, "36 h", [routes_warning]) }
  })
}

test "what's added and what's taken away aren't netted, and a new date stops an approval"
    with test_tabs {
  play(() => {
    valley = Valley()
    valley.approve([valley.road(last: "04-30"), valley.track(first: "05-01")])
    _ = valley.close(valley.ford, "04-14T06:00", "04-14T18:00")
    _ = valley.close(valley.gully, "04-20T06:00", "04-20T18:00")
    valley.send([valley.road(last: "04-10"), valley.track(first: "04-11")])
    office = valley.officer.open_tab("/sites/{valley.farm}")
    expect office.texts(css(".cut-off-total")) == ["12 h"]
    expect office.texts(advice) == ["12 h", "12 h", "None"]

    valley.send([valley.road(last: "04-09"), valley.track(first: "04-11")])
    wait(each(0s, 15s))
    office.click("Approve these routes")
    expect office.has_text(css("body"), "has changed since")
    expect valley.ann.send(Server.sites.one(valley.farm)).review is :waiting

    // The advice follows the log.
    _ = valley.close(valley.gully, "04-21T06:00", "04-21T07:00")
    expect becomes_true(15s, () => office.texts(advice) == ["13 h", "12 h", "None"])
  })
}

test "splitting a road in two changes nothing, unless that leaves out a day" with test_tabs {
  play(() => {
    valley = Valley.with_road([("04-14T18:00", "04-16T06:00")])
    id = valley.issue("04-14", "04-16")
    valley.send([valley.road(last: "04-15"), valley.road(first: "04-15")])
    office = valley.officer.open_tab("/sites/{valley.farm}")
    expect office.is_visible("It changes no hours in all the records, and flags no statement.")
    office.click("Approve these routes")
    expect_warnings(valley, id, "36 h", [])

    valley.send([valley.road(last: "04-14"), valley.road(first: "04-16")])
    expect becomes_true(15s, () => office.texts(advice) == ["0 h", "24 h", "S-00001"])
  })
}
