import calls { Edit }
import tasks
import test_tabs { BrowserTab, css }
import server/scenarios { TestClient, wait }
import ../share/oman_time { at }
import ../share/spans { span }
import ./account { joined, signed_in }
import ./closures { Report, add_closure, correct_times, withdraw_closure }
import ./confirming { checked }
import ./crossings { add_crossing }
import ./main { play }
import ./people { invited }
import ./requests { request_days }
import ./sites { approved_site, route, routes_over, send_routes, site_seen_by }
import ./statements { code_of, issue_as, issuing, statement_for }

with scenarios

// Ali and Badr are officers, and Ali has a farm whose one route is over the ford. The log is empty.
data Unit { ali: TestClient, ali_id: Text, badr: TestClient, ford: Text, farm: Text }

fn Unit.new() -> Unit {
  ((ali, ali_id), (badr, _)) = (invited("ali", :officer), invited("badr", :officer))
  ford = add_crossing(badr, "Ford")
  farm = approved_site(ali, badr, "Farm", [[ford]])
  Unit { ali, ali_id, badr, ford, farm }
}

fn Unit.request_the_14th(self) -> Text { request_days(@ali, @farm, "2026-04-14", "2026-04-14") }

fn Unit.listed(self, request_id: Str) -> List<OwnClosure> {
  @badr.send(Server.requests.one(request_id)).basis?.own_closures else panic("it's waiting")
}

fn correcting_source(officer: TestClient, id: Str, source: Str) -> calls.ExportCall<Report> {
  saved = officer.send(Server.closures.one(id)).report
  Server.closures.correct(id, Edit.of(saved, Report { ..saved, source }), "It had no source.")
}

test "each is listed once, earliest first, on the approved routes and with its whole times" {
  play(() => {
    unit = Unit()
    Unit { ali, badr, ford, .. } = unit
    (dip, track) = (add_crossing(badr, "Dip"), add_crossing(badr, "Track"))
    quarry = approved_site(ali, badr, "Quarry", [[ford, dip], [ford]])
    send_routes(ali, quarry, routes_over([[track]]))
    late = add_closure(ali, ford, "2026-04-14T23:59", "2026-04-15T08:00")
    noon = add_closure(ali, dip, "2026-04-14T12:00", "2026-04-14T13:00")  // It cuts nothing off.
    lengthy = add_closure(ali, ford, "2026-01-01T00:00", "2026-04-14T01:00")
    in_overrun = add_closure(ali, ford, "2026-04-15T00:00", "2026-04-15T01:00")
    _ = add_closure(ali, dip, "2026-04-15T08:00", "2026-04-15T09:00")  // The line ends at 08:00.
    _ = add_closure(ali, track, "2026-04-14T06:00", "2026-04-14T07:00")
    _ = add_closure(badr, ford, "2026-04-14T06:00", "2026-04-14T07:00")

    listed = unit.listed(request_days(ali, quarry, "2026-04-14", "2026-04-14"))
    expect listed.map(it => it.id) == [lengthy, noon, late, in_overrun]
    expect listed.map(it => it.crossing) == ["Ford", "Dip", "Ford", "Ford"]
    expect listed[2].span == span(at("2026-04-14T23:59"), at("2026-04-15T08:00"))
  })
}

test "an officer can't issue from what they saw before the client corrected a closure's source" {
  play(() => {
    unit = Unit()
    closure = add_closure(unit.badr, unit.ford, "2026-04-14T06:00", "2026-04-14T18:00")
    id = unit.request_the_14th()
    late_call = issuing(unit.badr, id)
    expect unit.listed(id).is_empty()
    _ = unit.ali.send(correcting_source(unit.ali, closure, "Police"))
    expect unit.badr.send(late_call) fails e and e.message.contains("Look again")
    expect unit.ali.send(Server.statements.for_request(id)) is none

    // A second correction leaves the list as it was, so it stops nothing.
    expect unit.listed(id).map(it => it.id) == [closure]
    call = issuing(unit.badr, id)
    _ = unit.ali.send(correcting_source(unit.ali, closure, "The police log"))
    unit.badr.send(call)
    expect statement_for(unit.ali, id).document.findings.tally.minutes == 12 * 60
  })
}

test "an officer can't issue if the client has since corrected a closure that only a line rests on" {
  play(() => {
    unit = Unit()
    _ = add_closure(unit.badr, unit.ford, "2026-04-14T18:00", "2026-04-15T00:00")
    closure = add_closure(unit.badr, unit.ford, "2026-04-15T00:00", "2026-04-15T06:00")
    id = unit.request_the_14th()
    late_call = issuing(unit.badr, id)
    _ = unit.ali.send(correcting_source(unit.ali, closure, "Police"))
    expect unit.badr.send(late_call) fails e and e.message.contains("Look again")
    expect unit.listed(id).map(it => it.id) == [closure]
    issue_as(unit.badr, id)
  })
}

test "an officer can't issue if a listed closure has been swapped for one with the same times" {
  play(() => {
    unit = Unit()
    first = add_closure(unit.ali, unit.ford, "2026-04-14T06:00", "2026-04-14T18:00")
    id = unit.request_the_14th()
    late_call = issuing(unit.badr, id)
    withdraw_closure(unit.ali, first)
    _ = add_closure(each(unit.ali, unit.badr), unit.ford, "2026-04-14T06:00", "2026-04-14T18:00")
    expect unit.badr.send(late_call) fails e and e.message.contains("Look again")
    issue_as(unit.badr, id)
  })
}

test "if a client corrects a closure just as their statement is issued, it's saved or refused whole" {
  play(() => {
    unit = Unit()
    closure = add_closure(unit.badr, unit.ford, "2026-04-14T06:00", "2026-04-14T18:00")
    id = unit.request_the_14th()
    (call, correcting) = (issuing(unit.badr, id), correcting_source(unit.ali, closure, "Police"))
    replies = simulate(only: [], () => tasks.map_index(2, i => if i == 0 {
      unit.badr.post_call(call)
    } else {
      unit.ali.post_call(correcting)
    }))

    expect replies[1].status() == 200
    file = unit.ali.send(Server.statements.for_request(id))
    if replies[0].status() == 200 {
      expect file?.document.findings.tally.minutes == 12 * 60
    } else {
      expect file is none and replies[0].contains("Look again") and unit.listed(id).size == 1
    }
  })
}

// ## Through the page

fn expect_request(tab: BrowserTab, hours: Str, warned_of: [Text]) {
  expect tab.texts(css(".cut-off-total")) == [hours]
  expect tab.texts(css(".own-closures li")) == warned_of
  expect tab.count(css(".alert.warning")) == min(warned_of.size, 1)
}

test "an officer is warned of a closure that the client recorded, and may still issue"
    with test_tabs {
  play(() => {
    (unit, ann) = (Unit(), joined("ann"))
    closure = add_closure(unit.ali, unit.ford, "2026-04-14T06:00", "2026-04-16T06:00")
    id = request_days(unit.ali, unit.farm, "2026-04-14", "2026-04-16")
    office = unit.badr.open_tab("/statements/{id}")
    expect_request(office, "48 h", ["Ford, 14 Apr 2026, 06:00 to 16 Apr 2026, 06:00"])
    office.click(css(".own-closures a"))
    expect office.address() == "/closures/{closure}" and office.is_visible("Recorded by ali")
    office.visit("/statements/{id}")
    office.click("Issue the statement")
    expect office.has_text(css("dialog"), "This client recorded or corrected 1 closure on")
    office.click("Issue it")
    expect office.texts(css(".verdict strong")) == ["48 h"] and office.count(css(".alert")) == 0

    reader = checked(code_of(unit.ali, id))
    expect reader.count(css(".alert.success")) == 1 and reader.count(css(".alert")) == 1
    expect not reader.received_text().contains(closure)

    yard = approved_site(ann, unit.badr, "Yard", [[unit.ford]])
    office.visit("/statements/{request_days(ann, yard, "2026-04-14", "2026-04-16")}")
    expect_request(office, "48 h", [])
    office.click("Issue the statement")
    expect not office.has_text(css("dialog"), "This client")
  })
}

test "a client's correction is still listed after another's, and after they leave the unit"
    with test_tabs {
  play(() => {
    unit = Unit()
    closure = add_closure(unit.badr, unit.ford, "2026-04-14T06:00", "2026-04-14T08:00")
    correct_times(unit.ali, closure, "2026-04-14T06:00", "2026-04-14T20:00")
    correct_times(unit.badr, closure, "2026-04-14T06:00", "2026-04-14T18:00")
    address = "/statements/{unit.request_the_14th()}"
    signed_in("admin").send(Server.people.set_role(unit.ali_id, :client))
    listed = "Ford, 14 Apr 2026, 06:00 to 14 Apr 2026, 18:00"
    expect_request(unit.badr.open_tab(address), "12 h", [listed])
    expect_request(unit.ali.open_tab(address), "12 h", [])  // The warning is for officers.
  })
}

test "only a closure that's in force on the route for a minute of the days is listed"
    with test_tabs {
  play(() => {
    unit = Unit()
    Unit { ali, badr, ford, .. } = unit
    evening = add_closure(ali, ford, "2026-04-13T20:00", "2026-04-14T00:00")
    _ = add_closure(ali, ford, "2026-04-15T00:00", "2026-04-15T01:00")
    _ = add_closure(ali, add_crossing(badr, "Dip"), "2026-04-14T06:00", "2026-04-14T09:00")
    withdraw_closure(ali, add_closure(ali, ford, "2026-04-14T10:00", "2026-04-14T11:00"))
    office = badr.open_tab("/statements/{unit.request_the_14th()}")
    expect_request(office, "0 h", [])
    correct_times(badr, evening, "2026-04-13T20:00", "2026-04-14T00:01")
    office.reload()
    expect_request(office, "1 min", ["Ford, 13 Apr 2026, 20:00 to 14 Apr 2026, 00:01"])
  })
}

test "a closure is only listed if a route over its crossing was in use while it lasted"
    with test_tabs {
  play(() => {
    Unit { ali, badr, ford, farm, .. } = Unit()
    gully = add_crossing(badr, "Gully")
    send_routes(ali, farm, [
      route("Road", [copy ford], last: "2026-04-14"),
      route("Track", [copy gully], first: "2026-04-15"),
    ])
    badr.send(Server.sites.approve(site_seen_by(badr, farm)))
    _ = add_closure(ali, ford, "2026-04-15T06:00", "2026-04-15T09:00")
    _ = add_closure(ali, gully, "2026-04-14T22:00", "2026-04-15T00:01")

    office = badr.open_tab("/statements/{request_days(ali, farm, "2026-04-14", "2026-04-15")}")
    expect_request(office, "1 min", ["Gully, 14 Apr 2026, 22:00 to 15 Apr 2026, 00:01"])
    office.visit("/statements/{request_days(ali, farm, "2026-04-14", "2026-04-14")}")
    expect_request(office, "0 h", [])
    office.visit("/sites/{farm}")
    expect office.texts(css(".lane.closed")) == ["Gully"] and office.count(css(".flood")) == 1
  })
}

test "a closure outside the days is listed if a line rests on it" with test_tabs {
  play(() => {
    Unit { ali, badr, ford, farm, .. } = Unit()
    gully = add_crossing(badr, "Gully")
    send_routes(ali, farm, [
      route("Track", [copy gully], last: "2026-04-13"),
      route("Road", [copy ford], first: "2026-04-14"),
    ])
    badr.send(Server.sites.approve(site_seen_by(badr, farm)))
    _ = add_closure(ali, gully, "2026-04-13T20:00", "2026-04-14T00:00")
    _ = add_closure(badr, ford, "2026-04-14T00:00", "2026-04-15T06:00")
    _ = add_closure(ali, ford, "2026-04-15T06:00", "2026-04-18T09:00")

    // The road wasn't in use for the first of these, and had reopened before the second.
    _ = add_closure(ali, ford, "2026-04-13T21:00", "2026-04-13T22:00")
    _ = add_closure(ali, ford, "2026-04-18T09:01", "2026-04-18T12:00")

    office = badr.open_tab("/statements/{request_days(ali, farm, "2026-04-14", "2026-04-14")}")
    expect_request(office, "24 h", [
      "Gully, 13 Apr 2026, 20:00 to 14 Apr 2026, 00:00",
      "Ford, 15 Apr 2026, 06:00 to 18 Apr 2026, 09:00",
    ])
    warning = "This client recorded or corrected 2 closures on these routes and days, or in the time cut off just before or after them."
    expect office.is_visible(warning)
    office.click("Issue the statement")
    expect office.has_text(css("dialog"), warning)

    whole = badr.open_tab("/statements/{request_days(ali, farm, "2026-04-13", "2026-04-18")}")
    expect whole.is_visible(
      "This client recorded or corrected 3 closures on these routes and days."
    )
  })
}

test "an officer is stopped if the warning comes while they confirm, and can then issue"
    with test_tabs {
  play(() => {
    unit = Unit()
    closure = add_closure(unit.badr, unit.ford, "2026-04-14T06:00", "2026-04-14T18:00")
    id = unit.request_the_14th()
    office = unit.badr.open_tab("/statements/{id}")
    expect_request(office, "12 h", [])
    office.click("Issue the statement")
    _ = unit.ali.send(correcting_source(unit.ali, closure, "Police"))
    wait(each(0s, 15s))
    office.click("Issue it")
    expect office.has_text(css("body"), "changed since")
    expect unit.ali.send(Server.statements.for_request(id)) is none

    wait(15s)
    expect_request(office, "12 h", ["Ford, 14 Apr 2026, 06:00 to 14 Apr 2026, 18:00"])
    office.click("Issue the statement")
    office.click("Issue it")
    expect office.texts(css(".verdict strong")) == ["12 h"]
  })
}

test "the question counts the closures, which are listed beside any other warning" with test_tabs {
  play(() => {
    unit = Unit()
    _ = add_closure(unit.ali, unit.ford, "2026-04-14T09:00", "2026-04-14T11:00")
    _ = add_closure(unit.ali, unit.ford, "2026-04-14T06:00", "2026-04-14T10:00")
    _ = add_closure(unit.badr, unit.ford, "2026-04-14T12:00", "2026-04-14T13:00")
    send_routes(unit.ali, unit.farm, routes_over([[]]))
    office = unit.badr.open_tab("/statements/{unit.request_the_14th()}")
    expect office.has_text(css("main"), "a change that isn't approved")
    expect office.texts(css(".own-closures li")) == [
      "Ford, 14 Apr 2026, 06:00 to 14 Apr 2026, 10:00",
      "Ford, 14 Apr 2026, 09:00 to 14 Apr 2026, 11:00",
    ]

    office.click("Issue the statement")
    expect office.has_text(css("dialog"), "This client recorded or corrected 2 closures on")
  })
}
