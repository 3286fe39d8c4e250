// The warnings that go beside an issued statement, in each place that shows them.
import test_tabs { BrowserTab, css }
import server/scenarios { anonymous }
import ../share/filing { Route }
import ./account { joined, signed_in }
import ./closures { add_closure, correct_times }
import ./confirming { checked }
import ./crossings { add_crossing }
import ./main { play }
import ./request_lists
import ./requests { request_days }
import ./sites { approved_site, routes_over, send_routes, site_seen_by }
import ./statements { code_of, issue_as, statement_for }
import ./storm { february_storm }
import ./valley { Valley, bridge }

with scenarios

fn closures_warning(new_total: Str) -> Text {
  "The closures have been corrected since this was issued, and now give {new_total} for these days. This statement doesn't change, but a new one can be requested."
}

const closures_warning_for_visitors = "The closures have been corrected since, and no longer give these periods. Ask the client for a new statement."
pub const routes_warning = "The routes in this statement are no longer the site's approved routes."
pub const overrun_warning = "The records have changed since this was issued, and no longer give the time that it shows before or after its days."
const since_issued = "Since this statement was issued"

fn is_about_closures(warning: Str) -> Bool { warning.starts_with("The closures") }

// Looks at a statement on its screen, on the check page and in each list. `hours` is what it says,
// and `warnings` are worded as on its screen.
pub fn expect_warnings(valley: Valley, id: Str, hours: Str, warnings: [Text]) {
  tab = valley.ann.open_tab("/statements/{id}")
  expect tab.texts(css(".verdict strong")) == [hours] and tab.texts(css(".alert")) == warnings
  expect (tab.count(css(".later-warnings")) == 0) == warnings.is_empty()  // That's what's printed.

  visitor = checked(tab.texts(css(".code"))[0])
  expect visitor.texts(css("dd"))[3] == hours
  expect visitor.texts(css(".alert.warning")) == warnings.map(
    it => Text(if is_about_closures(it) { closures_warning_for_visitors } else { it })
  )

  var marks = List<Text>()
  if warnings.any(it => is_about_closures(it)) { marks.push("Log corrected since") }
  if warnings.has(overrun_warning) { marks.push("Time before or after changed") }
  for (list, row) in [("/", "li"), ("/statements", "tr"), ("/sites/{valley.farm}", "li")] {
    tab.visit(list)
    expect tab.texts(css("{row}:has([href='/statements/{id}']) .badge"))[1..] == marks
  }
}

// ## The closures

test "a correction that moves a period and keeps its length raises the warning everywhere" {
  play(() => {
    storm = february_storm()
    (officer, ann, id) = (storm.officer, storm.ann, storm.request())
    issue_as(officer, id)
    code = code_of(ann, id)

    // The second correction puts the times back.
    corrections: [(Str, Str, List<Warning>, List<Warning>)] = [
      ("11:00", "19:00", [:closures(810)], [:closures(none)]),
      ("12:00", "20:00", [], []),
    ]

    for (closed, reopened, where_opened, elsewhere) in corrections {
      correct_times(officer, storm.culvert_closure, "2027-02-09T{closed}", "2027-02-09T{reopened}")
      expect statement_for(ann, id).warnings == where_opened
      expect ann.send(Server.request_lists.of_site(storm.farm))[0].warnings == elsewhere
      expect anonymous().send(Server.confirming.by_code(code)).warnings == elsewhere
    }
  })
}

test "a later statement for the same day has its own hours, number and code, and no warning"
    with test_tabs {
  play(() => {
    valley = Valley.with_road([("04-14T06:00", "04-14T18:00")])
    first = valley.issue("04-14", "04-14")
    _ = valley.close(valley.ford, "04-14T17:00", "04-14T20:00")
    second = valley.issue("04-14", "04-14")
    expect_warnings(valley, first, "12 h", [closures_warning("14 h")])
    expect_warnings(valley, second, "14 h", [])
    for (id, number) in [(first, "S-00001"), (second, "S-00002")] {
      expect statement_for(valley.ann, id).document.number == number
      expect checked(code_of(valley.ann, id)).has_text(css("main"), "issued statement {number}")
    }
  })
}

// ## The routes

test "whoever checks a statement is warned if its routes lose their approval" with test_tabs {
  play(() => {
    storm = february_storm()
    (officer, farm, id) = (storm.officer, storm.farm, storm.request())
    issue_as(officer, id)
    tab = checked(code_of(storm.ann, id))

    // These are the same routes, in another order.
    send_routes(storm.ann, farm, routes_over([[storm.culvert], [storm.dip, storm.ford]]))
    officer.send(Server.sites.approve(site_seen_by(officer, farm)))
    tab.click("Check")
    expect tab.texts(css(".alert")).size == 1

    officer.send(
      Server.sites.withdraw_approval(site_seen_by(officer, farm), "A road was left out.")
    )
    tab.click("Check")
    expect tab.is_visible(routes_warning)
    expect storm.ann.open_tab("/statements/{id}").is_visible(routes_warning)
  })
}

test "routes that group the same crossings in another way have changed" {
  play(() => {
    storm = february_storm()
    (officer, ann, id) = (storm.officer, storm.ann, storm.request())
    issue_as(officer, id)
    checking = Server.confirming.by_code(code_of(ann, id))
    send_routes(ann, storm.farm, routes_over([[storm.ford], [storm.dip, storm.culvert]]))
    expect not anonymous().send(checking).warnings.has(:routes)
    expect not statement_for(ann, id).warnings.has(:routes)

    officer.send(Server.sites.approve(site_seen_by(officer, storm.farm)))
    expect anonymous().send(checking).warnings.has(:routes)
    expect statement_for(ann, id).warnings.has(:routes)
  })
}

test "a statement is only flagged if its own days have other routes in use" {
  play(() => {
    valley = Valley()
    valley.approve([valley.road(), valley.track(first: "04-16")])
    id = valley.issue("04-14", "04-16")
    checking = Server.confirming.by_code(code_of(valley.ann, id))
    (road, track) = (valley.road(), valley.track(first: "04-16"))
    lists: [(List<Route>, Bool)] = [
      ([road, track, bridge("04-17")], false),
      ([road, track, bridge("04-16")], true),
      ([road, road, track], false),
      ([valley.road(last: "04-14"), valley.road(first: "04-15"), track], false),
      ([valley.road(last: "04-14"), valley.road(first: "04-16"), track], true),
      ([valley.road(first: "04-14", last: "04-16"), track], false),
      ([valley.road(first: "04-15"), track], true),
      ([road, valley.track(first: "04-15")], true),
      ([road], true),
      ([road, track, valley.track(last: "04-13")], false),
    ]

    for (routes, is_flagged) in lists {
      valley.approve(routes)
      expect statement_for(valley.ann, id).warnings.has(:routes) == is_flagged
      expect anonymous().send(checking).warnings.has(:routes) == is_flagged
    }
  })
}

// ## The overrun

test "a statement is flagged, on paper too, for as long as a correction makes a line untrue"
    with test_tabs {
  set_time_limit(2m)
  play(() => {
    valley = Valley.with_road()
    closure = valley.close(valley.ford, "04-14T18:00", "05-16T06:00")
    id = valley.issue("04-15", "04-15")
    tab = valley.ann.open_tab("/statements/{id}")
    paper = tab.texts(css(".paper"))[0]
    expect paper.contains("for 24 h.") and paper.contains("until 16 May 2026, 06:00")

    valley.correct(closure, "04-14T18:00", "04-16T06:00")
    expect_warnings(valley, id, "24 h", [overrun_warning])
    tab.reload()
    on_screen = tab.bounding_box(css(".alert"))
    tab.set_printing(true)
    expect tab.texts(css("body")) == ["{since_issued} {overrun_warning} {paper}"]

    // Like the other warnings, it loses its padded, tinted box on paper, and is bold instead.
    expect tab.bounding_box(css(".alert")).height < on_screen.height

    valley.correct(closure, "04-14T18:00", "05-16T06:00")
    expect_warnings(valley, id, "24 h", [])
  })
}

test "a new closure only flags a statement if it joins the period" with test_tabs {
  play(() => {
    valley = Valley.with_road([("04-14T18:00", "04-16T06:00")])
    id = valley.issue("04-15", "04-15")
    _ = valley.close(valley.ford, "04-16T06:01", "04-16T09:00")
    expect_warnings(valley, id, "24 h", [])
    _ = valley.close(valley.ford, "04-14T12:00", "04-14T18:00")
    expect_warnings(valley, id, "24 h", [overrun_warning])
  })
}

test "a line that a statement was issued without raises no flag" with test_tabs {
  play(() => {
    valley = Valley.with_road([("04-15T00:00", "04-16T00:00")])
    id = valley.issue("04-15", "04-15")
    _ = valley.close(valley.ford, "04-16T00:00", "04-16T06:00")
    expect_warnings(valley, id, "24 h", [])
  })
}

test "a bridge that cuts a line short flags the statement, as the advice said it would"
    with test_tabs {
  play(() => {
    valley = Valley.with_road([("04-14T18:00", "04-16T06:00")])
    id = valley.issue("04-15", "04-15")
    is_in_overrun = each(true, false)
    valley.send([valley.road(), bridge(if is_in_overrun { "04-16" } else { "04-17" })])
    expect_warnings(valley, id, "24 h", [])
    office = valley.officer.open_tab("/sites/{valley.farm}")
    if is_in_overrun {
      expect office.texts(css("#effect dd")) == ["0 h", "6 h", "S-00001"]
    } else {
      expect office.is_visible("It changes no hours in all the records, and flags no statement.")
    }

    office.click("Approve these routes")
    expect_warnings(valley, id, "24 h", if is_in_overrun { [overrun_warning] } else { [] })
  })
}

test "a statement whose site has no approval only gets the warning about routes" with test_tabs {
  play(() => {
    valley = Valley.with_road([("04-14T18:00", "04-16T06:00")])
    id = valley.issue("04-15", "04-15")
    if each(false, true) { _ = valley.close(valley.ford, "04-14T12:00", "04-14T18:00") }
    valley.withdraw_approval("A bridge")
    expect_warnings(valley, id, "24 h", [routes_warning])
  })
}

// ## On paper
// test/printout.py checks how this is split into sheets.

fn expect_printout(tab: BrowserTab, warnings: [Text], paper: [Text]) {
  tab.reload()
  expect tab.texts(css(".alert")) == warnings and not tab.is_visible(since_issued)
  tab.set_printing(true)
  expect tab.texts(css(".alert")) == warnings and tab.texts(css(".paper")) == paper
  if warnings.is_empty() {
    expect tab.texts(css("body")) == paper
  } else {
    expect tab.texts(css("body")) == ["{since_issued} {warnings.join(" ")} {paper[0]}"]
    above = tab.bounding_box(css(".later-warnings"))
    expect above.y + above.height <= tab.bounding_box(css(".paper")).y
  }

  tab.set_printing(false)
}

test "a printout begins with each warning, and the statement below is as it was issued"
    with test_tabs {
  set_time_limit(2m)
  play(() => {
    (officer, ann) = (signed_in("admin"), joined("ann"))
    ford = add_crossing(officer, "Ford")
    closure = add_closure(officer, ford, "2026-04-14T18:00", "2026-04-16T06:00")
    farm = approved_site(ann, officer, "Farm", [[ford]])
    id = request_days(ann, farm, "2026-04-14", "2026-04-16")
    issue_as(officer, id)
    tab = ann.open_tab("/statements/{id}")
    code = code_of(ann, id)
    expect tab.texts(css(".serial, .verdict strong, .code")) == ["S-00001", "36 h", code]
    paper = tab.texts(css(".paper"))
    expect_printout(tab, [], paper)

    hours_warning = closures_warning("12 h")
    correct_times(officer, closure, "2026-04-14T18:00", "2026-04-15T06:00")
    expect_printout(tab, [hours_warning], paper)
    correct_times(officer, closure, "2026-04-14T18:00", "2026-04-16T06:00")
    expect_printout(tab, [], paper)

    officer.send(Server.sites.withdraw_approval(site_seen_by(officer, farm), "A new bridge"))
    expect_printout(tab, [routes_warning], paper)
    correct_times(officer, closure, "2026-04-14T18:00", "2026-04-15T06:00")
    expect_printout(tab, [hours_warning, routes_warning], paper)
  })
}

test "all three warnings come in order, and the check page isn't sent the new total"
    with test_tabs {
  set_time_limit(2m)
  play(() => {
    valley = Valley.with_road()
    closure = valley.close(valley.ford, "04-14T18:00", "04-16T06:00")
    id = valley.issue("04-15", "04-15")
    tab = valley.ann.open_tab("/statements/{id}")
    paper = tab.texts(css(".paper"))
    valley.correct(closure, "04-14T18:00", "04-15T12:00")
    valley.approve([valley.road(), valley.track()])
    warnings: List<Text> = [closures_warning("12 h"), routes_warning, overrun_warning]
    expect_warnings(valley, id, "24 h", warnings)
    expect_printout(tab, warnings, paper)

    // 720 minutes would be a number of its own, and not part of a time or a code.
    checking = Server.confirming.by_code(code_of(valley.ann, id))
    reply = anonymous().post_call(checking)
    expect reply.contains(":1440") and not reply.contains(":720")
    expect anonymous().send(checking).warnings == [:closures(none), :routes, :overrun]
    expect valley.ann.send(Server.request_lists.of_site(valley.farm))[0].warnings
      == [:closures(none), :overrun]

    valley.withdraw_approval("A bridge")
    expect_warnings(valley, id, "24 h", warnings[..2])
    expect_printout(tab, warnings[..2], paper)
  })
}
