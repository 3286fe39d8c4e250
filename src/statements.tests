import calls { Edit }
import tasks
import test_tabs { css }
import server/scenarios { TestClient, anonymous, becomes_true, kill, start, wait }
import ./closures { add_closure, correct_times, report, withdraw_closure }
import ./main { play }
import ./people { invited }
import ./requests { request_days }
import ./sites { approved_site, routes_over, send_routes, site_seen_by }
import ./storm { february_storm }
import ./valley { Valley, bridge }

with scenarios

// The call that an officer's page would make, from what it shows now.
pub fn issuing(officer: TestClient, id: Str) -> calls.ExportCall<()> {
  Server.statements.issue(id, Seen.of(officer.send(Server.requests.one(id)).basis_digest))
}

pub fn issue_as(officer: TestClient, id: Str) { officer.send(issuing(officer, id)) }

pub fn statement_for(reader: TestClient, id: Str) -> StatementFile {
  reader.send(Server.statements.for_request(id)) else panic("it hasn't been issued")
}

pub fn code_of(reader: TestClient, id: Str) -> Text { statement_for(reader, id).document.code }

test "a statement has only the hours that fall on the days that were asked for" {
  play(() => {
    storm = february_storm()
    ids = ["09", "10", "11"].map(
      it => request_days(storm.ann, storm.farm, "2027-02-{it}", "2027-02-{it}")
    )
    for id in ids { issue_as(storm.officer, id) }
    documents = ids.map(id => statement_for(storm.ann, id).document)
    expect documents.map(it => it.findings.tally.minutes) == [9 * 60 + 30, 4 * 60, 0]
    expect documents.map(it => it.number) == ["S-00001", "S-00002", "S-00003"]
    expect Set.of(documents.map(it => it.code)).size == 3
  })
}

test "a statement stays the same through corrections, renaming, new routes and a restart" {
  play(() => {
    storm = february_storm()
    (officer, ann, id) = (storm.officer, storm.ann, storm.request())
    issue_as(officer, id)
    issued = statement_for(ann, id)
    expect issued.warnings.is_empty()

    storm.rename_ford()
    _ = add_closure(officer, storm.ford, "2027-02-09T11:00", "2027-02-09T12:00")
    expect statement_for(ann, id) == issued

    withdraw_closure(officer, storm.culvert_closure)
    send_routes(ann, storm.farm, routes_over([[storm.ford]]))
    officer.send(Server.sites.approve(site_seen_by(officer, storm.farm)))
    kill()
    start([])
    expect statement_for(ann, id)
      == StatementFile { document: issued.document, warnings: [:closures(330), :routes] }

    expect issue_as(officer, id) fails e and e.message.contains("already been answered")
    expect ann.send(Server.requests.cancel(id)) fails e
      and e.message.contains("already been answered")
    expect officer.send(Server.requests.decline(id, "No")) fails e
      and e.message.contains("already been answered")
  })
}

test "an officer can't issue hours that they haven't seen" {
  play(() => {
    storm = february_storm()
    id = storm.request()
    late_call = issuing(storm.officer, id)
    if each(true, false) {
      correct_times(storm.officer, storm.culvert_closure, "2027-02-09T10:00", "2027-02-09T20:00")
    } else {
      send_routes(storm.ann, storm.farm, routes_over([[storm.ford], []]))
    }

    expect storm.officer.send(late_call) fails e and e.message.contains("Look again")
    expect storm.ann.send(Server.statements.for_request(id)) is none
  })
}

type Unseen = moved_period | added_closure | other_routes | renamed_crossing

test "an officer can't issue periods or routes that they haven't seen, though the total is the same" {
  play(() => {
    storm = february_storm()
    (officer, ann, id) = (storm.officer, storm.ann, storm.request())
    late_call = issuing(officer, id)
    match each(Unseen.all) {
      :moved_period =>
        correct_times(officer, storm.culvert_closure, "2027-02-09T11:00", "2027-02-09T19:00")
      :added_closure => {
        _ = add_closure(officer, storm.ford, "2027-02-09T01:00", "2027-02-09T02:00")
      }
      :other_routes => {
        send_routes(ann, storm.farm, routes_over([[storm.culvert], [storm.ford, storm.dip]]))
        officer.send(Server.sites.approve(site_seen_by(officer, storm.farm)))
      }
      :renamed_crossing => storm.rename_ford()
    }

    basis = officer.send(Server.requests.one(id)).basis else panic("it's waiting")
    expect basis.findings.tally.minutes == 810 and not basis.has_unapproved_change
    expect officer.send(late_call) fails e and e.message.contains("Look again")
    expect ann.send(Server.statements.for_request(id)) is none

    issue_as(officer, id)
    expect statement_for(ann, id).document.findings == basis.findings
  })
}

test "no statement is issued for a site whose approval was withdrawn" {
  play(() => {
    storm = february_storm()
    (officer, id) = (storm.officer, storm.request())
    officer.send(Server.sites.withdraw_approval(site_seen_by(officer, storm.farm), "A new bridge"))
    expect issue_as(officer, id) fails e and e.message.contains("approval has been withdrawn")
  })
}

test "nobody issues their own statement, and no other client reads it" {
  play(() => {
    (storm, (bo, bo_id)) = (february_storm(), invited("bo"))
    site_id = approved_site(bo, storm.officer, "Yard", [[storm.ford]])
    id = request_days(bo, site_id, "2027-02-09", "2027-02-09")
    expect issue_as(bo, id) fails e and e.kind is :forbidden
    storm.officer.send(Server.people.set_role(bo_id, :officer))
    expect issue_as(bo, id) fails e and e.message.contains("another officer has to decide")

    issue_as(storm.officer, id)
    expect storm.ann.send(Server.statements.for_request(id)) fails e and e.kind is :not_found
    expect anonymous().send(Server.statements.for_request(id)) fails e and e.kind is :signed_out
  })
}

test "when two officers issue a request as its client cancels it, just one of them succeeds" {
  play(() => {
    storm = february_storm()
    id = storm.request()
    callers = [copy storm.officer, invited("huda", :officer).0, copy storm.ann]
    requests = [issuing(callers[0], id), issuing(callers[1], id), Server.requests.cancel(id)]
    replies = simulate(only: [], () => tasks.map_index(3, i => callers[i].post_call(requests[i])))
    expect replies.count(reply => reply.status() == 200) == 1
  })
}

test "if a period is moved as its statement is issued, that's refused or else flagged" {
  play(() => {
    (storm, (huda, _)) = (february_storm(), invited("huda", :officer))
    (officer, id) = (storm.officer, storm.request())
    (shown, call) = (officer.send(Server.requests.one(id)).basis?.findings, issuing(officer, id))
    moved = Edit.of(
      report("2027-02-09T12:00", "2027-02-09T20:00"),
      report("2027-02-09T11:00", "2027-02-09T19:00"),
    )
    moving = Server.closures.correct(storm.culvert_closure, moved, "The clock was wrong.")
    replies = simulate(only: [], () => tasks.map_index(2, i => if i == 0 {
      officer.post_call(call)
    } else {
      huda.post_call(moving)
    }))

    expect replies[1].status() == 200
    file = storm.ann.send(Server.statements.for_request(id))
    if replies[0].status() == 200 {
      expect file?.document.findings == shown and file?.warnings == some([:closures(810)])
    } else {
      expect file is none and replies[0].contains("Look again")
    }
  })
}

test "if a day loses its route as its statement is issued, that's refused or else flagged" {
  play(() => {
    (valley, (huda, _)) = (Valley(), invited("huda", :officer))
    valley.approve([valley.road()])
    id = valley.request("04-15", "04-16")
    valley.send([valley.road(last: "04-15")])
    (call, approving) = (issuing(huda, id), Server.sites.approve(site_seen_by(huda, valley.farm)))
    replies = simulate(only: [], () => tasks.map_index(2, i => if i == 0 {
      huda.post_call(call)
    } else {
      valley.officer.post_call(approving)
    }))

    expect replies[1].status() == 200
    file = valley.ann.send(Server.statements.for_request(id))
    if replies[0].status() == 200 {
      expect file?.document.findings.has_dates == false and file?.warnings == some([:routes])
    } else {
      expect file is none and replies[0].contains("in use on 16 Apr 2026")
    }
  })
}

test "a statement is issued once, even if the server crashes or its disk fails" {
  set_time_limit(2m)
  play(() => {
    storm = february_storm()
    id = storm.request()
    (same_call, call) =
      (storm.officer.with_header("idempotency-key", "k1"), issuing(storm.officer, id))
    _ = simulate(() => same_call.post_call(call))
    same_call.send(call)
    document = statement_for(storm.ann, id).document
    expect document.number == "S-00001" and document.findings.tally.minutes == 810
  })
}

// ## Through the page

test "a client requests a flood's statement, an officer issues it, and the client reads it"
    with test_tabs {
  play(() => {
    storm = february_storm()
    tab = storm.ann.open_tab("/sites/{storm.farm}")
    tab.click("Request a statement for 9–10 Feb 2027")
    expect tab.is_visible("The records show 13 h 30 min cut off on those days.")
    tab.type(css("textarea"), "Two loads of dates")
    tab.click("Send the request")
    expect tab.has_text(css("main"), "Waiting for an officer")
    expect not tab.is_visible("Issue the statement") and not tab.is_visible("Decline")

    office = storm.officer.open_tab(tab.address())
    expect office.texts(css(".stats dd")) == ["13 h 30 min", "2", "8 h"]
    expect not office.is_visible("Cancel the request")
    office.click("Issue the statement")
    office.set_network(each(:ok, :lost_reply(1)))
    office.click("Issue it")
    wait(45s)

    expect office.texts(css("h1")) == ["Statement S-00001"]
    expect tab.texts(css(".paper dd"))[..5]
      == ["ann", "Date farm", "Rustaq", "9–10 Feb 2027", "Admin"]
    expect tab.texts(css(".verdict strong")) == ["13 h 30 min"]
    expect tab.texts(css(".periods td:last-child")) == ["8 h", "5 h 30 min"]
    expect tab.texts(css(".routes strong, .crossing"))
      == ["Route 1", "Ford", "Dip", "Route 2", "Culvert"]
    expect tab.is_visible("Two loads of dates") and tab.count(css(".alert")) == 0

    expect tab.has_text(css(".paper"), "confirm this statement at https://")

    paper = tab.texts(css(".paper"))
    correct_times(storm.officer, storm.culvert_closure, "2027-02-09T11:00", "2027-02-09T19:00")
    expect becomes_true(
      15s,
      () => tab.has_text(css(".alert"), "now give other times for these days"),
    )
    withdraw_closure(storm.officer, storm.culvert_closure)
    expect becomes_true(15s, () => tab.has_text(css("main"), "now give 5 h 30 min for these days"))
    expect tab.texts(css(".paper")) == paper
  })
}

test "the request form counts the days that are chosen, and explains a mistake" with test_tabs {
  play(() => {
    storm = february_storm()
    tab = storm.ann.open_tab("/sites/{storm.farm}")
    tab.click("Request a statement")
    expect tab.is_visible("Choose the days to see their hours.")
    tab.type("First day", "2027-02-10")
    tab.type("Last day", "2027-03-01")
    expect tab.is_visible("The records show 4 h cut off on those days.")
    tab.type(css("textarea"), "Lost work")
    tab.click("Send the request")
    expect tab.is_visible("A statement can only cover days that have ended.")

    tab.type("First day", "2027-02-11")
    tab.type("Last day", "2027-02-12")
    expect tab.has_text(css("dialog"), "no hours cut off on those days")
    tab.click("Send the request")
    tab.click("Cancel the request")
    tab.click("Cancel it")
    expect tab.address() == "/sites/{storm.farm}"
    expect not storm.officer.open_tab(tab.address()).has_text(css("main"), "Request a statement")
  })
}

test "an officer is stopped if the hours change while they confirm, and can decline"
    with test_tabs {
  play(() => {
    storm = february_storm()
    id = storm.request()
    office = storm.officer.open_tab("/statements/{id}")
    office.click("Issue the statement")
    expect office.is_visible("Issue a statement for 13 h 30 min?")
    withdraw_closure(storm.officer, storm.culvert_closure)
    wait(15s)
    office.click("Issue it")
    expect office.has_text(css("body"), "changed since")
    expect storm.ann.send(Server.statements.for_request(id)) is none

    office.click("Decline")
    office.type("Reason", "The log isn't settled.")
    office.click("Decline it")
    tab = storm.ann.open_tab("/statements/{id}")
    expect tab.is_visible("Admin declined this request: “The log isn't settled.”")
    expect not tab.is_visible("Cancel the request")
  })
}

test "a statement says who approved and who issued it, and when, even if it has no hours"
    with test_tabs {
  play(() => {
    (storm, (huda, _)) = (february_storm(), invited("huda", :officer))
    id = request_days(storm.ann, storm.farm, "2027-02-11", "2027-02-12")
    wait(2h)
    office = huda.open_tab("/statements/{id}")
    expect office.texts(css(".facts dd"))
      == ["ann ann@example.com", "11–12 Feb 2027", "1 Mar 2027, 13:00", "Missed deliveries"]
    office.click("Issue the statement")
    office.click("Issue it")
    expect office.texts(css(".sign-off dd"))[..2] == ["huda", "1 Mar 2027, 15:00"]
    expect office.is_visible("Routes, as approved by Admin on 1 Mar 2027, 13:00")
    expect office.has_text(css(".verdict"), "records show no time on these days")
    expect office.count(css(".periods, .timeline")) == 0
  })
}

test "an officer is warned of an unapproved change, and can't issue without an approval"
    with test_tabs {
  play(() => {
    storm = february_storm()
    (officer, farm, id) = (storm.officer, storm.farm, storm.request())
    send_routes(storm.ann, farm, routes_over([[storm.ford]]))
    office = officer.open_tab("/statements/{id}")
    expect office.has_text(css(".alert"), "a change that isn't approved")
    expect office.texts(css(".stats dd"))[0] == "13 h 30 min"

    officer.send(Server.sites.withdraw_approval(site_seen_by(officer, farm), "A new bridge"))
    office.reload()
    expect office.has_text(css(".alert"), "approval has been withdrawn")
    expect office.is_visible("Decline") and not office.is_visible("Issue the statement")
  })
}

test "a request for a day with no route is refused, and the form names the first" with test_tabs {
  play(() => {
    valley = Valley()
    valley.approve([valley.road(first: "04-15")])
    valley.send([valley.road()])  // This counts for nothing while it waits.
    _ = valley.close(valley.ford, "04-14T18:00", "04-16T06:00")
    refusal =
      "This site has no approved route in use on 13 Apr 2026, so a statement can't cover that day."
    expect valley.request("04-13", "04-16") fails e and e.message == refusal

    tab = valley.ann.open_tab("/sites/{valley.farm}")
    tab.click("Request a statement")
    tab.type("First day", "2026-04-13")
    tab.type("Last day", "2026-04-16")
    expect tab.is_visible(refusal)
    tab.type("First day", "2026-04-15")
    expect tab.is_visible("The records show 30 h cut off on those days.")
    tab.type(css("textarea"), "Lost work")
    tab.click("Send the request")
    expect tab.texts(css("h1")) == ["Request for a statement"]
  })
}

test "a request that's left with a day with no route names it, and can't be issued" with test_tabs {
  play(() => {
    valley = Valley()
    (officer, ann) = (valley.officer, valley.ann)
    valley.approve([valley.road(first: "04-15")])
    _ = valley.close(valley.ford, "04-14T18:00", "04-16T06:00")
    id = valley.request("04-15", "04-16")
    late_call = issuing(officer, id)
    valley.approve([valley.road(first: "04-15", last: "04-15")])
    for call in [late_call, issuing(officer, id)] {
      expect officer.send(call) fails e and e.message.contains("in use on 16 Apr 2026")
    }

    (office, tab) = (officer.open_tab("/statements/{id}"), ann.open_tab("/statements/{id}"))
    notice = "This site has no approved route in use on 16 Apr 2026, so a statement can't cover that day. This request can be declined or cancelled, but not issued."
    expect office.texts(css(".alert")) == [notice] and tab.texts(css(".alert")) == [notice]
    expect office.texts(css(".cut-off-total")) == ["24 h"]
    expect office.is_visible("Decline") and not office.is_visible("Issue the statement")
    if each(true, false) {
      officer.send(Server.requests.decline(id, "The road had gone."))
      expect ann.send(Server.requests.one(id)).day_without_route is none
    } else {
      tab.click("Cancel the request")
      tab.click("Cancel it")
      expect tab.address() == "/sites/{valley.farm}"
    }
  })
}

test "a statement across a change of routes prints both, and is corrected by their dates"
    with test_tabs {
  play(() => {
    valley = Valley()
    valley.approve([valley.road(last: "04-14"), valley.track(first: "04-15")])
    ford = valley.close(valley.ford, "04-14T20:00", "04-15T09:00")
    gully = valley.close(valley.gully, "04-14T10:00", "04-15T03:00")
    id = valley.issue("04-14", "04-15")
    tab = valley.ann.open_tab("/statements/{id}")
    expect tab.texts(css(".periods td")) == ["14 Apr 2026, 20:00", "15 Apr 2026, 03:00", "7 h"]
    expect tab.texts(css(".routes strong, .route-dates"))
      == ["Road", "In use up to and including 14 Apr 2026", "Track", "In use from 15 Apr 2026"]

    // Dates that are approved later change neither the statement nor what it's corrected by.
    paper = tab.texts(css(".paper"))
    valley.approve([valley.road(), valley.track()])
    valley.correct(ford, "04-14T20:00", "04-15T12:00")
    expect statement_for(valley.ann, id).warnings == [:routes]
    valley.correct(gully, "04-14T10:00", "04-15T04:00")
    tab.reload()
    expect tab.has_text(css(".later-warnings"), "now give 8 h for these days")
    expect tab.texts(css(".paper")) == paper
  })
}

test "a statement leaves out a route that wasn't in use, and only then speaks of those that were"
    with test_tabs {
  play(() => {
    valley = Valley()
    _ = valley.close(valley.ford, "04-14T18:00", "04-16T06:00")
    valley.approve([valley.road()])
    undated = valley.issue("04-14", "04-16")
    valley.approve([valley.road(), bridge("09-01")])

    tab = valley.ann.open_tab("/statements/{valley.issue("04-14", "04-16")}")
    expect tab.has_text(css(".verdict"), "blocked every approved route in use from this site")
    expect tab.texts(css(".verdict strong, .routes strong, .route-dates")) == ["36 h", "Road"]
    expect tab.is_visible("Routes in use on these days, as approved by Admin on 1 Mar 2027, 13:00")
    expect not tab.has_text(css(".paper"), "Bridge")

    tab.visit("/statements/{undated}")
    expect tab.has_text(css(".verdict"), "blocked every approved route from this site")
    expect not tab.has_text(css(".paper"), "in use")
  })
}
