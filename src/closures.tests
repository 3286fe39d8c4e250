import tasks
import test_tabs { css, open_blank_tab }
import server/scenarios { TestClient, anonymous, becomes_true, wait }
import ../share/oman_time { local }
import ./account { joined, sign_in_by_form, signed_in }
import ./crossings { add_crossing }
import ./main { play }
import ./people { invited }

with scenarios

pub fn report(closed: Str, reopened: Str) -> Report {
  Report { closed: local(closed), reopened: local(reopened) }
}

pub fn add_closure(officer: TestClient, crossing_id: Str, closed: Str, reopened: Str) -> Text {
  officer.send(Server.closures.record(crossing_id, report(closed, reopened)))
}

pub fn correct_times(officer: TestClient, id: Str, closed: Str, reopened: Str) {
  change = Edit.of(officer.send(Server.closures.one(id)).report, report(closed, reopened))
  _ = officer.send(Server.closures.correct(id, change, "The police log was checked."))
}

pub fn withdraw_closure(officer: TestClient, id: Str) {
  seen = Seen.of(officer.send(Server.closures.one(id)).report)
  officer.send(Server.closures.withdraw(id, seen, "It was another crossing."))
}

// A scene starts just after 13:00 on 1 March 2027, in Oman.
test "a closure has to be in the past, in order, and new" {
  play(() => {
    officer = signed_in("admin")
    ford = add_crossing(officer, "Ford")
    _ = add_closure(officer, ford, "2027-03-01T08:00", "2027-03-01T13:00")
    refusals: [(Str, Str, Str)] = [
      ("2027-03-01T08:00", "2027-03-01T13:00", "already in the log"),
      ("2027-03-01T08:00", "2027-03-01T13:10", "hasn't come yet"),
      ("2027-03-01T08:00", "9999-12-31T23:59", "hasn't come yet"),
      ("2027-03-01T08:00", "2027-03-01T08:00:59", "reopen after it closed"),
      ("2027-03-01T08:00", "2027-02-28T09:00", "reopen after it closed"),
      ("0027-03-01T08:00", "2027-03-01T09:00", "Check the year"),
    ]

    for (closed, reopened, words) in refusals {
      expect add_closure(officer, ford, closed, reopened) fails e and e.message.contains(words)
    }

    expect add_closure(officer, "nowhere", "2027-02-09T10:00", "2027-02-09T11:00") fails e
      and e.kind is :not_found
    expect officer.send(Server.closures.list(Query {})).total == 1
  })
}

test "a client reads closures but can't record, correct or withdraw one" {
  play(() => {
    (officer, ann) = (signed_in("admin"), joined("ann"))
    ford = add_crossing(officer, "Ford")
    id = add_closure(officer, ford, "2027-02-09T10:00", "2027-02-09T18:00")
    expect add_closure(ann, ford, "2027-02-10T10:00", "2027-02-10T18:00") fails e
      and e.kind is :forbidden
    expect correct_times(ann, id, "2027-02-09T01:00", "2027-02-09T18:00") fails e
      and e.kind is :forbidden
    expect withdraw_closure(ann, id) fails e and e.kind is :forbidden
    expect ann.send(Server.closures.one(id)).versions.size == 1
    expect anonymous().send(Server.closures.one(id)) fails e and e.kind is :signed_out
  })
}

test "an officer whose screen is behind can't undo another's correction" {
  play(() => {
    (officer, (huda, _)) = (signed_in("admin"), invited("huda", :officer))
    id = add_closure(officer, add_crossing(officer, "Ford"), "2027-02-09T10:00", "2027-02-09T18:00")
    as_it_was = officer.send(Server.closures.one(id)).report
    correct_times(huda, id, "2027-02-09T10:00", "2027-02-09T16:00")

    late_edit = Edit.of(as_it_was, report("2027-02-09T09:00", "2027-02-09T18:00"))
    expect officer.send(Server.closures.correct(id, late_edit, "Earlier")) fails e
      and e.code == "changed_elsewhere"
    expect officer.send(Server.closures.withdraw(id, Seen.of(as_it_was), "Too long")) fails e
      and e.code == "changed_elsewhere"
    expect correct_times(officer, id, "2027-02-09T10:00", "2027-02-09T16:00") fails e
      and e.message.contains("nothing to correct")

    withdraw_closure(huda, id)
    expect correct_times(officer, id, "2027-02-09T09:00", "2027-02-09T18:00") fails e
      and e.message == "That closure has been withdrawn."
  })
}

test "two officers record the same closure at once, and it's logged once" {
  play(() => {
    officers = [signed_in("admin"), invited("huda", :officer).0]
    ford = add_crossing(officers[0], "Ford")
    recording = Server.closures.record(ford, report("2027-02-09T10:00", "2027-02-09T18:00"))
    replies = simulate(only: [], () => tasks.map_index(2, i => officers[i].post_call(recording)))
    expect replies.count(reply => reply.status() == 200) == 1
    expect officers[1].send(Server.closures.list(Query {})).total == 1
  })
}

// ## Through the page

test "an officer records a closure in Oman's time, wherever their device is" with test_tabs {
  play(() => {
    officer = signed_in("admin")
    _ = add_crossing(officer, "Tabaqah ford")
    tab = open_blank_tab()
    tab.set_time_zone("America/New_York")
    tab.visit("/closures")
    sign_in_by_form(tab, "admin", "a-password")
    expect tab.is_visible("No closures have been recorded yet.")
    tab.click("Record a closure")
    tab.type(css("#crossing"), "Tabaqah ford")
    tab.type("Closed at", "2027-02-09T22:30")
    tab.type("Reopened at", "2027-02-09T06:00")
    tab.click("Record")
    expect tab.is_visible("A crossing has to reopen after it closed.")
    tab.type("Reopened at", "2027-02-10T06:00")
    expect tab.is_visible("Times are Oman's. That's 7 h 30 min closed.")
    tab.set_network(each(:ok, :lost_reply(1)))
    tab.click("Record")
    wait(45s)
    expect tab.texts(css("tbody td"))
      == ["Tabaqah ford", "Wadi Sahtan", "9 Feb 2027, 22:30", "10 Feb 2027, 06:00", "7 h 30 min"]
  })
}

test "the log is newest first, and can be searched and sorted" with test_tabs {
  play(() => {
    officer = signed_in("admin")
    (ford, dip) = (add_crossing(officer, "Ford"), add_crossing(officer, "Dip"))
    _ = add_closure(officer, ford, "2027-02-09T10:00", "2027-02-09T12:00")
    _ = add_closure(officer, dip, "2027-02-20T10:00", "2027-02-20T11:00")
    _ = add_closure(officer, ford, "2027-01-05T10:00", "2027-01-05T13:00")
    (tab, lengths) = (joined("ann").open_tab("/closures"), css("tbody td:last-child"))
    expect tab.texts(lengths) == ["1 h", "2 h", "3 h"] and not tab.is_visible("Record a closure")
    tab.visit("/closures?sort=-length")
    expect tab.texts(lengths) == ["3 h", "2 h", "1 h"]
    tab.visit("/closures?search=ford")
    expect tab.texts(lengths) == ["2 h", "3 h"]
  })
}

test "a correction and a withdrawal stay in the history, which a client can read" with test_tabs {
  play(() => {
    (officer, (huda, _)) = (signed_in("admin"), invited("huda", :officer))
    id = add_closure(officer, add_crossing(officer, "Ford"), "2027-02-09T10:00", "2027-02-09T18:00")
    (tab, client_tab) = (huda.open_tab("/closures/{id}"), joined("ann").open_tab("/closures/{id}"))
    expect not client_tab.is_visible("Correct") and not client_tab.is_visible("Withdraw")
    tab.click("Correct")
    tab.type("Reopened at", "2027-02-09T16:15")
    tab.type("Reason for the correction", "Misread")
    tab.click("Save")
    expect tab.texts(css(".stats dd")) == ["9 Feb 2027, 10:00", "9 Feb 2027, 16:15", "6 h 15 min"]
    tab.click("Withdraw")
    tab.type("Reason", "Wrong crossing")
    tab.click("Withdraw the closure")

    expect becomes_true(15s, () => client_tab.is_visible("Withdrawn"))
    expect client_tab.texts(css("ol strong, ol small")) == [
      "Recorded by Admin",
      "9 Feb 2027, 10:00 to 9 Feb 2027, 18:00",
      "Corrected by huda",
      "9 Feb 2027, 10:00 to 9 Feb 2027, 16:15",
      "Reason: Misread",
      "Withdrawn by huda",
      "Reason: Wrong crossing",
    ]
  })
}
