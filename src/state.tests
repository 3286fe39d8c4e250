// These tests break each rule in `State.rules` on purpose. The mutations never do, so nothing else
// would notice if a rule were weakened or removed.

import time
import ../share/filing { Route }
import ../share/oman_time { Minute }
import ./records

const ford = Crossing { name: "Ford", wadi: "Wadi Sahtan", wilayat: "Rustaq" }

const farm = Site {
  filing: Filing {
    name: "Farm",
    place: "Rustaq",
    routes: [Route { id: 1, name: "Track", crossing_ids: ["ford"] }],
  },
  sent_at: Moment.epoch(),
}

const renamed_farm = Site { ..farm, filing: Filing { ..farm.filing, name: "Orchard" }, revision: 2 }

const request = Request {
  site_id: "dairy",
  period: Period { first: time.date(Moment.epoch()), last: time.date(Moment.epoch()) },
  purpose: "Milk",
  made_at: Moment.epoch(),
}

const declined = Request {
  ..request,
  answer: :declined(Objection { reason: "No", officer_id: "huda", at: Moment.epoch() }),
}

fn sample_state() -> State {
  var sample = State {}
  sample.names.insert("ann", "Ann")
  sample.names.insert("huda", "Huda")
  sample.crossings.insert("ford", ford)
  sample.closures.insert("flood", closure_by("salim"))
  sample.sites.insert("farm", Private("ann", farm))
  sample.sites.insert("yard", Private("salim", farm))
  sample.sites.insert("dairy", Private("ann", approved_by("huda")))
  sample.requests.insert("waiting", Private("ann", request))
  sample.requests.insert("declined", Private("ann", declined))
  sample.requests.insert("issued", Private("ann", request))
  put_statement(edit sample, "issued", true_statement(sample, 1))
  sample
}

fn true_statement(db: State, number: Int) -> Statement {
  approval = approved_by("huda").approval else panic("it's approved")
  Statement {
    number,
    code: "CODE{number}",
    client: "Ann",
    purpose: "Milk",
    officer: "Huda",
    issued_at: Moment.epoch(),
    site_id: "dairy",
    approval,
    findings: records.findings(db, approval, request.period),
  }
}

fn put_statement(edit db: State, id: Str, statement: Statement, owner_id: Str = "ann") {
  db.statements.put(id, Private(owner_id, statement))
  db.requests.put(id, Private("ann", Request { ..request, answer: :issued(statement.number) }))
}

fn approved_by(officer_id: Str, filing: Filing = farm.filing, at: Moment = Moment.epoch()) -> Site {
  Site { ..farm, approval: Approval { filing, officer_id, at }, revision: 2 }
}

fn sent_back(site: Site, objections: List<Objection>) -> Site {
  Site { ..site, objections, is_sent_back: true }
}

fn closure_by(officer_id: Str, end: Minute = 120) -> Closure {
  entry = Entry { span: Span { start: 0, end }, source: "", officer_id, at: Moment.epoch() }
  Closure { crossing_id: "ford", current: entry }
}

// Returns the rule that `user_id` would break by making this edit, or "" if there's none. Salim and
// Huda are officers, and everyone else is a client.
fn broken_by(user_id: Str, make_edit: fn(edit State)) -> Text {
  broken_from(sample_state(), user_id, make_edit)
}

fn broken_from(before: State, user_id: Str, make_edit: fn(edit State)) -> Text {
  role = if user_id is "salim" | "huda" { Role.officer } else { Role.client }
  var after = copy before, tx = saved_state.fake_tx(user_id, Moment.epoch(), role.rank())
  make_edit(edit after)
  saved_state.run_rules(before, after, edit tx)
  if tx.broken_rule is some(rule) { "{rule.text()}" } else { "" }
}

test "only an officer can set someone else's name" {
  expect broken_by(each("ann", "salim"), db => db.names.put("ann", "Anna")) == ""
  expect broken_by("bo", db => db.names.put("ann", "Anna")).contains("someone else's name")
}

test "only an officer can change a crossing, and none is removed" {
  (id, renamed) = (each("ford", "new"), Crossing { ..ford, name: "Old ford" })
  expect broken_by("salim", db => db.crossings.put(id, renamed)) == ""
  expect broken_by("ann", db => db.crossings.put(id, renamed)).contains("change a crossing")
  expect broken_by("salim", db => db.crossings.remove("ford")).contains("change a crossing")
}

test "only an officer can change a closure" {
  expect broken_by("huda", db => db.closures.put("new", closure_by("huda"))) == ""
  expect broken_by("ann", db => db.closures.put("new", closure_by("ann")))
    .contains("only an officer")
}

test "a closure is never erased, and each version says who made it and why" {
  entry = closure_by("huda", end: 60).current
  corrected = closure_by("salim").followed_by(Entry { ..entry, reason: "It reopened sooner." })
  unexplained = closure_by("salim").followed_by(Entry { ..entry, reason: " " })
  expect broken_by("huda", db => db.closures.put("flood", corrected)) == ""
  expect broken_by("salim", db => db.closures.put("flood", corrected)).contains("who made it")
  expect broken_by("huda", db => db.closures.put("flood", unexplained)).contains("and why")
  overwritten = Closure { ..corrected, earlier: [] }
  expect broken_by("huda", db => db.closures.put("flood", overwritten)).contains("erased")
  expect broken_by("huda", db => db.closures.put("flood", closure_by("huda"))).contains("erased")
  expect broken_by("huda", db => db.closures.remove("flood")).contains("erased")
}

// The change is made at the epoch, which was minute 240 in Oman.
test "a closure is recorded after it has ended, at a crossing in the register" {
  (on_time, early) = (closure_by("huda", end: 240), closure_by("huda", end: 241))
  nowhere = Closure { ..on_time, crossing_id: "nowhere" }
  expect broken_by("huda", db => db.closures.put("new", on_time)) == ""
  expect broken_by("huda", db => db.closures.put("new", early)).contains("after it has ended")
  expect broken_by("huda", db => db.closures.put("new", nowhere)).contains("in the register")
}

test "only its client can add a site, change what's listed for it or remove it" {
  renamed = Private("ann", renamed_farm)
  (id, other) = (each("farm", "new"), each("bo", "huda"))
  expect broken_by("ann", db => db.sites.put(id, renamed)) == ""
  expect broken_by("ann", db => db.sites.remove("farm")) == ""
  expect broken_by(other, db => db.sites.put(id, renamed)).contains("only its client")
  expect broken_by(other, db => db.sites.remove("farm")).contains("only its client")
  expect broken_by(other, db => db.sites.put("farm", Private(other, farm)))
    .contains("only its client")
}

test "another client can't approve a site or send it back" {
  objection = Objection { reason: "No", officer_id: "bo", at: Moment.epoch() }
  decided = Private("ann", each(approved_by("bo"), sent_back(farm, [objection])))
  expect broken_by("bo", db => db.sites.put("farm", decided)).contains("only its client")
}

test "only an officer can approve a site, as its client listed it, and never their own" {
  other_filing = Filing { ..farm.filing, routes: [] }
  expect broken_by("huda", db => db.sites.put("farm", Private("ann", approved_by("huda")))) == ""
  attempts: [(Str, Str, Private<Site>)] = [
    ("ann", "farm", Private("ann", approved_by("ann"))),
    ("ann", "new", Private("ann", approved_by("huda"))),
    ("salim", "yard", Private("salim", approved_by("salim"))),
    ("huda", "farm", Private("ann", approved_by("salim"))),
    ("huda", "farm", Private("ann", approved_by("huda", filing: other_filing))),
    ("huda", "farm", Private("ann", approved_by("huda", at: Moment.epoch() - 24h))),
  ]

  for (user_id, id, site) in attempts {
    expect broken_by(user_id, db => db.sites.put(id, site)).contains("can approve a site")
  }
}

test "every change to a site raises its revision" {
  objection = Objection { reason: "No", officer_id: "huda", at: Moment.epoch() }
  changes: [(Str, Site)] = [
    ("ann", renamed_farm),
    ("huda", approved_by("huda")),
    ("huda", sent_back(farm, [objection])),
  ]
  for (user_id, changed) in changes {
    at_revision = [0, 1, 2].map(revision => Private("ann", Site { ..changed, revision }))
    broken = at_revision.map(site => broken_by(user_id, db => db.sites.put("farm", site)))
    expect broken[0].contains("its revision") and broken[1].contains("its revision")
    expect broken[2] == ""
  }
}

test "each reason that an officer gives stays with its site until a list is next approved" {
  first = Objection { reason: "No bridge", officer_id: "salim", at: Moment.epoch() - 1h }
  second = Objection { reason: "Still none", officer_id: "huda", at: Moment.epoch() }
  var before = sample_state()
  before.sites.put("farm", Private("ann", sent_back(farm, [first])))
  kept = Site { ..farm, revision: 2, objections: [first] }
  changes: [(Str, Site, Bool)] = [
    ("ann", kept, true),
    ("huda", sent_back(kept, [first, second]), true),
    ("huda", approved_by("huda"), true),
    ("ann", renamed_farm, false),
    ("ann", Site { ..kept, objections: [Objection { ..first, reason: "Fine" }] }, false),
    ("ann", sent_back(kept, [first, Objection { ..second, officer_id: "ann" }]), false),
    ("salim", sent_back(kept, [first, second]), false),
    ("salim", sent_back(kept, [first, first]), false),
    ("huda", sent_back(kept, [second]), false),
    ("huda", Site { ..kept, objections: [first, second] }, false),
    ("huda", Site { ..approved_by("huda"), objections: [first] }, false),
  ]

  for (user_id, site, is_allowed) in changes {
    broken = broken_from(before, user_id, db => db.sites.put("farm", Private("ann", site)))
    expect if is_allowed { broken == "" } else { broken.contains("each reason") }
  }
}

test "only a site's client can make a request, or cancel it while it waits" {
  expect broken_by("ann", db => db.requests.put("new", Private("ann", request))) == ""
  expect broken_by("ann", db => db.requests.remove("waiting")) == ""
  expect broken_by("bo", db => db.requests.remove("waiting")).contains("cancel it")
  expect broken_by("ann", db => db.requests.remove("declined")).contains("cancel it")
  attempts: [(Str, Private<Request>)] = [
    ("bo", Private("bo", request)),
    ("huda", Private("ann", request)),
    ("ann", Private("ann", declined)),
  ]

  for (user_id, row) in attempts {
    expect broken_by(user_id, db => db.requests.put("new", row)).contains("make a request")
  }
}

test "a request is answered once, by an officer who didn't make it" {
  expect broken_by("huda", db => db.requests.put("waiting", Private("ann", declined))) == ""
  attempts: [(Str, Str, Private<Request>)] = [
    ("ann", "waiting", Private("ann", declined)),
    ("bo", "waiting", Private("ann", declined)),
    ("huda", "waiting", Private("bo", declined)),
    ("huda", "waiting", Private("ann", Request { ..declined, site_id: "farm" })),
    ("huda", "declined", Private("ann", request)),
  ]

  for (user_id, id, row) in attempts {
    expect broken_by(user_id, db => db.requests.put(id, row)).contains("answered once")
  }
}

test "a site that has requests isn't removed" {
  expect broken_by("ann", db => db.sites.remove("dairy")).contains("has requests")
}

test "an issued statement is never changed or removed" {
  reworded = Private("ann", Statement { ..true_statement(sample_state(), 1), purpose: "Eggs" })
  user_id = each("ann", "huda")
  expect broken_by(user_id, db => db.statements.put("issued", reworded)).contains("never changed")
  expect broken_by(user_id, db => db.statements.remove("issued")).contains("never changed")
}

test "a statement answers a waiting request" {
  right = true_statement(sample_state(), 2)
  expect broken_by("huda", db => put_statement(edit db, "waiting", right)) == ""
  expect broken_by("ann", db => put_statement(edit db, "waiting", right)).contains("by an officer")
  for wrong in [Statement { ..right, site_id: "farm" }, Statement { ..right, purpose: "Eggs" }] {
    expect broken_by("huda", db => put_statement(edit db, "waiting", wrong)).contains("answers a")
  }

  expect broken_by("huda", db => put_statement(edit db, "waiting", right, owner_id: "bo"))
    .contains("answers a")
  id = each("waiting", "declined", "unasked")
  expect broken_by("huda", db => db.statements.put(id, Private("ann", right))).contains("answers a")
}

test "a request is only marked as issued with its statement" {
  marked = Private("ann", Request { ..request, answer: :issued(2) })
  expect broken_by("huda", db => db.requests.put("waiting", marked)).contains("with its statement")
}

// The store refuses a change that leaves such a conflict.
test "no two statements have the same number or the same check code" {
  db = sample_state()
  next = true_statement(db, 2)
  expect not db.statements.has_conflict("waiting", Private("ann", next))
  twin = each(Statement { ..next, number: 1 }, Statement { ..next, code: "code-1" })
  expect db.statements.has_conflict("waiting", Private("ann", twin))
}

test "a statement has what the records say for its site's approved routes and its days" {
  right = true_statement(sample_state(), 2)
  expect right.findings.tally.minutes == 120
  var inflated = copy right, other_days = copy right, other_routes = copy right
  inflated.findings.tally.minutes += 1
  other_days.findings.period.last = time.date(Moment.epoch() + 48h)
  other_routes.approval.filing.routes[0].id = 2
  with_overrun = Statement { ..right, overrun: Overrun { from: -60 } }
  for wrong in [inflated, other_days, other_routes, with_overrun] {
    expect broken_by("huda", db => put_statement(edit db, "waiting", wrong)).contains("records say")
  }
}

test "no statement is issued for a day with no approved route in use" {
  days_late = each(0, 1)
  var filing = copy farm.filing, before = sample_state()
  filing.routes[0].dates.first = request.period.first.plus_days(days_late)
  site = approved_by("huda", filing: filing)
  before.sites.put("dairy", Private("ann", site))
  approval = site.approval else panic("it's approved")
  findings = records.findings(before, approval, request.period)
  statement = Statement { ..true_statement(before, 2), approval, findings }
  broken = broken_from(before, "huda", db => put_statement(edit db, "waiting", statement))
  expect if days_late == 0 { broken == "" } else { broken.contains("no approved route in use") }
}

test "a statement names its client and the officer who issued it, and says when" {
  right = true_statement(sample_state(), 2)
  expect broken_by("huda", db => put_statement(edit db, "waiting", right)) == ""
  expect broken_by("salim", db => put_statement(edit db, "waiting", right)).contains("names its")
  wrong = each(
    Statement { ..right, client: "Huda" },
    Statement { ..right, officer: "Ann" },
    Statement { ..right, issued_at: Moment.epoch() - 1m },
  )
  expect broken_by("huda", db => put_statement(edit db, "waiting", wrong)).contains("names its")
}
