import test_tabs { BrowserTab, css }
import server/scenarios
import ../share/cut_off { Day, dates_from }
import ../share/spans { span }
import ./closures { add_closure, withdraw_closure }
import ./confirming { checked }
import ./main { play }
import ./requests { request_days }
import ./state { Closure, Crossing, Entry }
import ./statements { issue_as, issuing, statement_for }
import ./valley { Valley, bridge }
import ./warnings { expect_warnings, overrun_warning }

// Takes each crossing's closures. The crossings' ids count from "0".
fn log_of(crossings: [List<Span>]) -> State {
  var db = State {}
  for i, closures in crossings {
    db.crossings.insert("{i}", Crossing { name: "Ford {i}", wadi: "Far", wilayat: "Rustaq" })
    for j, closed in closures {
      entry = Entry { span: closed, source: "", officer_id: "huda", at: Moment.epoch() }
      db.closures.insert("{i}-{j}", Closure { crossing_id: "{i}", current: entry })
    }
  }

  db
}

// These count quarters of a day, so that closures often meet each other and midnight.
type Quarter = Int where 0 <= it <= 23
type Length = Int where 1 <= it <= 12
const quarter = 6 * 60

data Drawn { first: Day?, last: Day?, closures: List<(Quarter, Length)> }

fn is_stuck(drawn: [Drawn], at: Int) -> Bool {
  in_use = drawn.filter(it => (it.first else 0) <= at / 4 <= (it.last else 99))
  not in_use.is_empty()
    and in_use.all(it => it.closures.any(((start, length)) => start <= at < start + length))
}

test "the times match a walk away from the day, a step at a time" (
  road: Drawn,
  track: Drawn?,
  day: Day,
) {
  set_time_limit(2m)
  drawn: List<Drawn> = if track is some(second) { [road, second] } else { [road] }
  db = log_of(drawn.map(it => {
    it.closures.map(((start, length)) => span(start * quarter, (start + length) * quarter))
  }))

  routes = List.filled_by(drawn.size, i => Route {
    id: i,
    name: "Road",
    crossing_ids: ["{i}"],
    dates: dates_from(drawn[i].first, drawn[i].last),
  })

  (first, next) = (day * 4, day * 4 + 4)
  var from = first, until = next
  while is_stuck(drawn, from) and is_stuck(drawn, from - 1) { from -= 1 }
  while is_stuck(drawn, until - 1) and is_stuck(drawn, until) { until += 1 }
  expect find(db, routes, span(first * quarter, next * quarter)) == Overrun {
    from: if from < first { from * quarter } else { none },
    until: if until > next { until * quarter } else { none },
  }
}

test "a period is followed to the first and last minutes that there are" {
  db = log_of([[span(earliest, latest)]])
  routes = [Route { id: 0, name: "Road", crossing_ids: ["0"] }]
  expect find(db, routes, span(0, 24 * 60)) == Overrun { from: earliest, until: latest }
  expect find(db, routes, span(earliest, latest)) == Overrun {}
  expect finds_no_wrong_time(db, routes, span(0, 24 * 60), Overrun {
    from: earliest,
    until: latest,
  })
}

test "an officer can't issue a line that they haven't seen" with scenarios {
  play(() => {
    valley = Valley.with_road([("04-14T18:00", "04-16T00:00")])
    (officer, id) = (valley.officer, valley.request("04-15", "04-15"))
    (shown, late_call) = (officer.send(Server.requests.one(id)).basis, issuing(officer, id))

    // Neither touches the day. One moves a line, and the other adds one.
    (closed, reopened) = each(("04-14T12:00", "04-14T18:00"), ("04-16T00:00", "04-16T06:00"))
    _ = valley.close(valley.ford, closed, reopened)
    basis = officer.send(Server.requests.one(id)).basis
    expect basis?.findings == shown?.findings
    expect officer.send(late_call) fails e and e.message.contains("Look again")
    issue_as(officer, id)
    expect statement_for(valley.ann, id).document.overrun == basis?.overrun
  })
}

// ## Through the page

fn before(time: Str) -> Text {
  "This site was already cut off before these days, from {time}."
}

fn after(time: Str) -> Text {
  "This site was still cut off after these days, until {time}."
}

// The lines have to come straight after the table.
fn expect_overrun(tab: BrowserTab, lines: [Text]) {
  expect tab.texts(css(".periods + .overrun p")) == lines
  expect tab.texts(css("p")).filter(it => it.starts_with("This site was")) == lines
}

// Requests those days of April 2026, and checks each place that shows their hours. The tab is left
// at their statement.
fn expect_shown(valley: Valley, first: Int, last: Int, hours: Str, lines: [Text]) -> BrowserTab {
  id = valley.request("04-{first}", "04-{last}")
  tab = valley.officer.open_tab("/statements/{id}")
  expect tab.texts(css(".cut-off-total")) == [hours]
  expect_overrun(tab, lines)
  periods = tab.texts(css(".periods td"))

  tab.click("Issue the statement")
  tab.click("Issue it")
  expect tab.has_text(css(".verdict"), if hours == "0 h" { "show no time" } else { "for {hours}." })
  expect tab.texts(css(".periods td")) == periods
  expect_overrun(tab, lines)

  buyer = checked(tab.texts(css(".code"))[0])
  expect buyer.texts(css("dd"))[3] == hours and buyer.texts(css(".periods td")) == periods
  expect buyer.count(css(".alert")) == 1 and buyer.count(css(".alert.success")) == 1
  expect_overrun(buyer, lines)
  tab
}

test "a day in the middle of a period gets both lines, and only its own hours"
    with scenarios, test_tabs {
  play(() => {
    valley = Valley.with_road([("04-14T18:00", "04-16T06:00")])
    lines = [before("14 Apr 2026, 18:00"), after("16 Apr 2026, 06:00")]
    tab = expect_shown(valley, 15, 15, "24 h", lines)
    expect tab.texts(css(".periods td")) == ["15 Apr 2026, 00:00", "16 Apr 2026, 00:00", "24 h"]
    expect tab.is_visible("Closures of 15 Apr 2026") and tab.count(css(".alert")) == 0

    tab.visit("/sites/{valley.farm}")
    expect_overrun(tab, [])
  })
}

test "only an end of the days that a period runs across gets a line" with scenarios, test_tabs {
  play(() => {
    valley = Valley.with_road([("04-14T18:00", "04-16T06:00")])
    _ = expect_shown(valley, 14, 14, "6 h", [after("16 Apr 2026, 06:00")])
    _ = expect_shown(valley, 16, 16, "6 h", [before("14 Apr 2026, 18:00")])
    _ = expect_shown(valley, 14, 16, "36 h", [])
  })
}

test "a period that begins and ends at midnight gets no line" with scenarios, test_tabs {
  play(() => {
    _ = expect_shown(Valley.with_road([("04-15T00:00", "04-16T00:00")]), 15, 15, "24 h", [])
  })
}

test "one minute past each midnight is enough for a line" with scenarios, test_tabs {
  play(() => {
    lines = [before("14 Apr 2026, 23:59"), after("16 Apr 2026, 00:01")]
    _ = expect_shown(Valley.with_road([("04-14T23:59", "04-16T00:01")]), 15, 15, "24 h", lines)
  })
}

test "periods that only meet the days get no line" with scenarios, test_tabs {
  play(() => {
    valley = Valley.with_road([("04-14T18:00", "04-15T00:00"), ("04-16T00:00", "04-16T06:00")])
    _ = expect_shown(valley, 15, 15, "0 h", [])
  })
}

test "a line stops where any route was open" with scenarios, test_tabs {
  play(() => {
    valley = Valley.with_road([("04-13T08:00", "04-17T12:00")])
    valley.approve([valley.road(), valley.track()])
    _ = valley.close(valley.gully, "04-14T21:00", "04-16T00:00")
    _ = expect_shown(valley, 15, 15, "24 h", [before("14 Apr 2026, 21:00")])
  })
}

test "a line follows closures that meet or overlap, up to a gap of one minute"
    with scenarios, test_tabs {
  play(() => {
    valley = Valley.with_road([
      ("04-14T20:00", "04-16T00:00"),
      ("04-16T00:00", "04-16T09:00"),
      ("04-16T08:00", "05-20T07:00"),
      ("05-20T07:01", "05-20T12:00"),
    ])
    _ = expect_shown(valley, 14, 15, "28 h", [after("20 May 2026, 07:00")])
  })
}

test "a line goes by each day's routes, and stops at a day with none" with scenarios, test_tabs {
  play(() => {
    valley = Valley.with_road([("04-14T20:00", "04-15T09:00")])
    valley.approve([valley.road(last: "04-14"), valley.track(first: "04-15", last: "04-15")])
    _ = valley.close(valley.gully, "04-14T10:00", "04-16T03:00")
    tab = expect_shown(valley, 15, 15, "24 h", [before("14 Apr 2026, 20:00")])
    expect tab.texts(css(".routes strong")) == ["Track"] and not tab.has_text(css("main"), "Ford")
  })
}

test "a withdrawn closure and a list that's waiting count for nothing in a line"
    with scenarios, test_tabs {
  play(() => {
    valley = Valley.with_road([("04-15T18:00", "04-16T06:00")])
    withdraw_closure(valley.officer, valley.close(valley.ford, "04-16T05:00", "04-17T00:00"))
    valley.send([valley.road(), bridge("04-16")])
    _ = expect_shown(valley, 15, 15, "6 h", [after("16 Apr 2026, 06:00")])
  })
}

test "a leap day gets its lines, and a period across the new year is one period"
    with scenarios, test_tabs {
  play(() => {
    Valley { officer, ann, farm, ford, .. } = Valley.with_road()
    _ = add_closure(officer, ford, "2024-02-28T18:00", "2024-03-01T06:00")
    _ = add_closure(officer, ford, "2025-12-31T22:00", "2026-01-01T01:30")
    leap_day = request_days(ann, farm, "2024-02-29", "2024-02-29")
    new_year = request_days(ann, farm, "2025-12-31", "2026-01-01")
    for id in [leap_day, new_year] { issue_as(officer, id) }

    tab = ann.open_tab("/statements/{leap_day}")
    expect tab.texts(css(".verdict strong")) == ["24 h"]
    expect_overrun(tab, [before("28 Feb 2024, 18:00"), after("1 Mar 2024, 06:00")])

    tab.visit("/statements/{new_year}")
    expect tab.is_visible("31 Dec 2025 – 1 Jan 2026")
    expect tab.texts(css(".verdict strong, .periods td"))
      == ["3 h 30 min", "31 Dec 2025, 22:00", "1 Jan 2026, 01:30", "3 h 30 min"]
    expect_overrun(tab, [])
  })
}

test "a statement prints its lines" with scenarios, test_tabs {
  set_time_limit(2m)
  play(() => {
    valley = Valley.with_road([("04-14T18:00", "04-16T06:00")])
    tab = valley.ann.open_tab("/statements/{valley.issue("04-15", "04-15")}")
    tab.set_printing(true)
    expect_overrun(tab, [before("14 Apr 2026, 18:00"), after("16 Apr 2026, 06:00")])
  })
}

test "a statement keeps its lines through a change outside its days, and gets no other"
    with scenarios, test_tabs {
  play(() => {
    valley = Valley.with_road()
    closure = valley.close(valley.ford, "04-15T00:00", "04-16T06:00")
    id = valley.issue("04-15", "04-15")
    issued = statement_for(valley.ann, id).document
    if each(true, false) {
      valley.correct(closure, "04-14T18:00", "04-16T03:00")
    } else {
      valley.approve([valley.road(), bridge("04-16")])
    }

    scenarios.kill()
    scenarios.start([])
    expect statement_for(valley.ann, id).document == issued
    expect_overrun(valley.ann.open_tab("/statements/{id}"), [after("16 Apr 2026, 06:00")])
    expect_overrun(checked(issued.code), [after("16 Apr 2026, 06:00")])
    expect_warnings(valley, id, "24 h", [overrun_warning])
  })
}
