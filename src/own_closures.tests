import calls { Edit }
import tasks
import server/scenarios { TestClient }
import ../share/oman_time { at }
import ../share/spans { span }
import ./account { signed_in }
import ./closures { Report, add_closure, correct_times, withdraw_closure }
import ./crossings { add_crossing }
import ./main { play }
import ./people { invited }
import ./requests { request_days }
import ./sites { approved_site, change_routes }
import ./statements { issue_as, issuing, statement_for }

with scenarios

// Ali and Badr are officers, and Ali has a farm whose one route is over the ford. The log is empty.
data Unit { ali: TestClient, badr: TestClient, ford: Text, farm: Text }

fn Unit.new() -> Unit {
  ((ali, _), (badr, _)) = (invited("ali", :officer), invited("badr", :officer))
  ford = add_crossing(badr, "Ford")
  farm = approved_site(ali, badr, "Farm", [[ford]])
  Unit { ali, badr, ford, farm }
}

fn Unit.request_the_14th(self) -> Text { request_days(@ali, @farm, "2026-04-14", "2026-04-14") }

fn Unit.listed(self, request_id: Str) -> List<OwnClosure> {
  @badr.send(Server.requests.one(request_id)).basis?.own_closures else panic("it's waiting")
}

fn correcting_source(officer: TestClient, id: Str, source: Str) -> calls.ExportCall<Report> {
  saved = officer.send(Server.closures.one(id)).report
  Server.closures.correct(id, Edit.of(saved, Report { ..saved, source }), "It had no source.")
}

test "each is listed once, earliest first, on the approved routes and with its whole times" {
  play(() => {
    unit = Unit()
    Unit { ali, badr, ford, .. } = unit
    (dip, track) = (add_crossing(badr, "Dip"), add_crossing(badr, "Track"))
    quarry = approved_site(ali, badr, "Quarry", [[ford, dip], [ford]])
    change_routes(ali, quarry, [[track]])
    late = add_closure(ali, ford, "2026-04-14T23:59", "2026-04-15T08:00")
    noon = add_closure(ali, dip, "2026-04-14T12:00", "2026-04-14T13:00")  // It cuts nothing off.
    lengthy = add_closure(ali, ford, "2026-01-01T00:00", "2026-04-14T01:00")
    _ = add_closure(ali, ford, "2026-04-15T00:00", "2026-04-15T01:00")
    _ = add_closure(ali, track, "2026-04-14T06:00", "2026-04-14T07:00")
    _ = add_closure(badr, ford, "2026-04-14T06:00", "2026-04-14T07:00")

    listed = unit.listed(request_days(ali, quarry, "2026-04-14", "2026-04-14"))
    expect listed.map(it => it.id) == [lengthy, noon, late]
    expect listed.map(it => it.crossing) == ["Ford", "Dip", "Ford"]
    expect listed[2].span == span(at("2026-04-14T23:59"), at("2026-04-15T08:00"))
  })
}

test "an officer can't issue from what they saw before the client corrected a closure's source" {
  play(() => {
    unit = Unit()
    closure = add_closure(unit.badr, unit.ford, "2026-04-14T06:00", "2026-04-14T18:00")
    id = unit.request_the_14th()
    late_call = issuing(unit.badr, id)
    expect unit.listed(id).is_empty()
    _ = unit.ali.send(correcting_source(unit.ali, closure, "Police"))
    expect unit.badr.send(late_call) fails e and e.message.contains("Look again")
    expect unit.ali.send(Server.statements.for_request(id)) is none

    // A second correction leaves the list as it was, so it stops nothing.
    expect unit.listed(id).map(it => it.id) == [closure]
    call = issuing(unit.badr, id)
    _ = unit.ali.send(correcting_source(unit.ali, closure, "The police log"))
    unit.badr.send(call)
    expect statement_for(unit.ali, id).document.findings.tally.minutes == 12 * 60
  })
}

test "an officer can't issue if a listed closure has been swapped for one with the same times" {
  play(() => {
    unit = Unit()
    first = add_closure(unit.ali, unit.ford, "2026-04-14T06:00", "2026-04-14T18:00")
    id = unit.request_the_14th()
    late_call = issuing(unit.badr, id)
    withdraw_closure(unit.ali, first)
    _ = add_closure(each(unit.ali, unit.badr), unit.ford, "2026-04-14T06:00", "2026-04-14T18:00")
    expect unit.badr.send(late_call) fails e and e.message.contains("Look again")
    issue_as(unit.badr, id)
  })
}

test "if a client corrects a closure just as their statement is issued, it's saved or refused whole" {
  play(() => {
    unit = Unit()
    closure = add_closure(unit.badr, unit.ford, "2026-04-14T06:00", "2026-04-14T18:00")
    id = unit.request_the_14th()
    (call, correcting) = (issuing(unit.badr, id), correcting_source(unit.ali, closure, "Police"))
    replies = simulate(only: [], () => tasks.map_index(2, i => if i == 0 {
      unit.badr.post_call(call)
    } else {
      unit.ali.post_call(correcting)
    }))

    expect replies[1].status() == 200
    file = unit.ali.send(Server.statements.for_request(id))
    if replies[0].status() == 200 {
      expect file?.document.findings.tally.minutes == 12 * 60
    } else {
      expect file is none and replies[0].contains("Look again") and unit.listed(id).size == 1
    }
  })
}
