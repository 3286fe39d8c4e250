import tasks
import server/scenarios { TestClient, anonymous }
import ../share/oman_time { local }
import ./account { joined, signed_in }
import ./crossings { add_crossing }
import ./main { play }
import ./people { invited }

with scenarios

pub fn report(closed: Str, reopened: Str) -> Report {
  Report { closed: local(closed), reopened: local(reopened) }
}

pub fn add_closure(officer: TestClient, crossing_id: Str, closed: Str, reopened: Str) -> Text {
  officer.send(Server.closures.record(crossing_id, report(closed, reopened)))
}

pub fn correct_times(officer: TestClient, id: Str, closed: Str, reopened: Str) {
  change = Edit.of(officer.send(Server.closures.one(id)).report, report(closed, reopened))
  _ = officer.send(Server.closures.correct(id, change, "The police log was checked."))
}

pub fn withdraw_closure(officer: TestClient, id: Str) {
  seen = Seen.of(officer.send(Server.closures.one(id)).report)
  officer.send(Server.closures.withdraw(id, seen, "It was another crossing."))
}

// A scene starts just after 13:00 on 1 March 2027, in Oman.
test "a closure has to be in the past, in order, and new" {
  play(() => {
    officer = signed_in("admin")
    ford = add_crossing(officer, "Ford")
    _ = add_closure(officer, ford, "2027-03-01T08:00", "2027-03-01T13:00")
    refusals: [(Str, Str, Str)] = [
      ("2027-03-01T08:00", "2027-03-01T13:00", "already in the log"),
      ("2027-03-01T08:00", "2027-03-01T13:10", "hasn't come yet"),
      ("2027-03-01T08:00", "9999-12-31T23:59", "hasn't come yet"),
      ("2027-03-01T08:00", "2027-03-01T08:00:59", "reopen after it closed"),
      ("2027-03-01T08:00", "2027-02-28T09:00", "reopen after it closed"),
      ("0027-03-01T08:00", "2027-03-01T09:00", "Check the year"),
    ]

    for (closed, reopened, words) in refusals {
      expect add_closure(officer, ford, closed, reopened) fails e and e.message.contains(words)
    }

    expect add_closure(officer, "nowhere", "2027-02-09T10:00", "2027-02-09T11:00") fails e
      and e.kind is :not_found
    expect officer.send(Server.closures.list(Query {})).total == 1
  })
}

test "a client reads closures but can't record, correct or withdraw one" {
  play(() => {
    (officer, ann) = (signed_in("admin"), joined("ann"))
    ford = add_crossing(officer, "Ford")
    id = add_closure(officer, ford, "2027-02-09T10:00", "2027-02-09T18:00")
    expect add_closure(ann, ford, "2027-02-10T10:00", "2027-02-10T18:00") fails e
      and e.kind is :forbidden
    expect correct_times(ann, id, "2027-02-09T01:00", "2027-02-09T18:00") fails e
      and e.kind is :forbidden
    expect withdraw_closure(ann, id) fails e and e.kind is :forbidden
    expect ann.send(Server.closures.one(id)).versions.size == 1
    expect anonymous().send(Server.closures.one(id)) fails e and e.kind is :signed_out
  })
}

test "an officer whose screen is behind can't undo another's correction" {
  play(() => {
    (officer, (huda, _)) = (signed_in("admin"), invited("huda", :officer))
    id = add_closure(officer, add_crossing(officer, "Ford"), "2027-02-09T10:00", "2027-02-09T18:00")
    as_it_was = officer.send(Server.closures.one(id)).report
    correct_times(huda, id, "2027-02-09T10:00", "2027-02-09T16:00")

    late_edit = Edit.of(as_it_was, report("2027-02-09T09:00", "2027-02-09T18:00"))
    expect officer.send(Server.closures.correct(id, late_edit, "Earlier")) fails e
      and e.code == "changed_elsewhere"
    expect officer.send(Server.closures.withdraw(id, Seen.of(as_it_was), "Too long")) fails e
      and e.code == "changed_elsewhere"
    expect correct_times(officer, id, "2027-02-09T10:00", "2027-02-09T16:00") fails e
      and e.message.contains("nothing to correct")

    withdraw_closure(huda, id)
    expect correct_times(officer, id, "2027-02-09T09:00", "2027-02-09T18:00") fails e
      and e.message == "That closure has been withdrawn."
  })
}

test "two officers record the same closure at once, and it's logged once" {
  play(() => {
    simulate(only: [], () => {
      officers = [signed_in("admin"), invited("huda", :officer).0]
      ford = add_crossing(officers[0], "Ford")
      recording = Server.closures.record(ford, report("2027-02-09T10:00", "2027-02-09T18:00"))
      replies = tasks.map_index(2, i => officers[i].post_call(recording))
      expect replies.count(reply => reply.status() == 200) == 1
      expect officers[1].send(Server.closures.list(Query {})).total == 1
    })
  })
}
