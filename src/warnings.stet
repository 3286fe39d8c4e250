// An issued statement never changes, but the records can. This works out the warnings that then go
// beside it, and which of them each reader gets.
import ../share/spans { are_apart, covers }
import ./overruns
import ./records
import ./state { Approval, State, Statement }

// What the records no longer give. `new_total` is the minutes that the log now gives for its days.
pub type Warning = closures(new_total: Int?) | routes | overrun

// Where a statement is shown. The differences are meant: whoever has only its code isn't told what
// the hours are now, and a list has no mark for routes.
pub table Place | has_new_total: Bool | has_routes: Bool {
  opened        | true                | true
  checked       | false               | true
  listed        | false               | false
}

// `sent` has each warning that's due in that place, and no other.
pub spec fn are_due(
  db: State,
  statement: Statement,
  approval_now: Approval?,
  place: Place,
  sent: [Warning],
) -> Bool {
  every warning: Warning {
    sent.has(warning) == match warning {
      :closures(total) => corrected_minutes(db, statement) is some(minutes)
        and if place is :opened { total == minutes } else { total is none }
      :routes => place is not :listed and have_routes_changed(statement, approval_now)
      :overrun => has_overrun_changed(db, statement, approval_now)
    }
  }
}

// Gives them in the order that they're shown. `approval_now` is that of the statement's site.
pub fn find(
  db: State,
  statement: Statement,
  approval_now: Approval?,
  place: Place,
) -> List<Warning> {
  claim are_due(db, statement, approval_now, place, result)

  var found = List<Warning>()
  if corrected_minutes(db, statement) is some(minutes) {
    found.push(:closures(if place.has_new_total { some(minutes) } else { none }))
  }

  if place.has_routes and have_routes_changed(statement, approval_now) { found.push(:routes) }
  if has_overrun_changed(db, statement, approval_now) { found.push(:overrun) }
  found
}

// The statement would gain a warning if `proposed` took the place of `approved`. That can't be the
// one about closures, which goes by the routes that it was issued with.
pub fn would_gain_one(
  db: State,
  statement: Statement,
  approved: Approval,
  proposed: Approval,
) -> Bool {
  (have_routes_changed(statement, proposed) and not have_routes_changed(statement, approved))
    or (has_overrun_changed(db, statement, proposed)
      and not has_overrun_changed(db, statement, approved))
}

// ## The closures

// Minute by minute, the log still gives the periods that the statement has.
spec fn log_gives_its_periods(db: State, statement: Statement) -> Bool {
  (found, routes) = (statement.findings, statement.approval.filing.routes)
  every minute: Int {
    covers(found.tally.periods, minute)
      == (found.period.span().has(minute) and records.had_no_road(db, routes, minute))
  }
}

// What the log gives now for the statement's routes and days, or none if its periods still stand.
pub fn corrected_minutes(db: State, statement: Statement) -> Int? {
  spec issued = statement.findings.tally
  spec days = statement.findings.period.span()
  spec minutes_now = range_list(days.start, days.end)
    .count(minute => records.had_no_road(db, statement.approval.filing.routes, minute))

  // A period that has moved raises a warning, even if it's as long as it was.
  claim if result is some(minutes) {
    minutes == minutes_now
  } else {
    log_gives_its_periods(db, statement)
  }

  // There's no false alarm. A statement's periods are apart when it's issued.
  claim if are_apart(issued.periods)
      and log_gives_its_periods(db, statement)
      and issued.minutes == minutes_now {
    result is none
  }

  tally = records.findings(db, statement.approval, statement.findings.period).tally
  prove if are_apart(issued.periods) and log_gives_its_periods(db, statement) {
    tally.periods == issued.periods
  } by {
    spans.same_minutes_same_spans(tally.periods, issued.periods)
  }

  if tally == statement.findings.tally { none } else { tally.minutes }
}

// ## The routes

// Only the statement's own days count. Renaming, reordering or repeating a route doesn't, but
// losing the approval does.
pub fn have_routes_changed(statement: Statement, approval_now: Approval?) -> Bool {
  spec issued = statement.approval.filing
  spec days = statement.findings.period.span()

  // There's no warning exactly when the site is still approved, for routes over the same crossings.
  claim result
    != (approval_now?.filing is some(now) and every minute in days.start..days.end {
      now.has_routes_of(issued, minute) and issued.has_routes_of(now, minute)
    })

  claim if approval_now?.filing.routes == issued.routes { not result }

  approval = approval_now else return true
  not approval.filing.has_same_routes(statement.approval.filing, statement.findings.period)
}

// ## The overrun

// The log and these approved routes give each time in its overrun.
pub spec fn records_give_its_overrun(db: State, statement: Statement, approval: Approval) -> Bool {
  overruns.has_no_wrong_time(
    db,
    approval.filing.routes,
    statement.findings.period.span(),
    statement.overrun,
  )
}

// With no approval there's nothing to go by, and it has the warning about its routes instead.
fn has_overrun_changed(db: State, statement: Statement, approval_now: Approval?) -> Bool {
  claim result == (approval_now is some(now) and not records_give_its_overrun(db, statement, now))

  approval = approval_now else return false
  days = statement.findings.period.span()
  not overruns.finds_no_wrong_time(db, approval.filing.routes, days, statement.overrun)
}
