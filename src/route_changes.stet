// A date can gain a client hours. This tells an officer what a waiting change to an approved list
// would do, before they decide on it.
import time
import server/backend { Staff }
import ../share/oman_time
import ../share/period { Period }
import ../share/spans
import ./access
import ./records
import ./sites { SiteVersion }
import ./state { Approval, State }
import ./statements

pub data FlaggedStatement { key id: Text, number: Text }

// `flagged` has the statements that have no warning about their routes now, and would get one.
pub data Effect { added_minutes: Int, removed_minutes: Int, flagged: List<FlaggedStatement> }

// This doesn't end today, since a query that takes the time is run again every two seconds.
const all_records = Period {
  first: oman_time.first_day,
  last: time.Date { year: 9999, month: 12, day: 31 },
}

// Gives none unless that version is the site's latest, and is a waiting change to an approved list.
// So the answer is never about another list than the one that's shown.
export query effect(staff: Staff, db: State, version: SiteVersion) -> Effect? {
  caller = access.reviewing(staff)
  site = access.site(db, caller, version.id).row
  if site.revision != version.revision or site.review() is not :waiting { return none }
  approved = try site.approval
  proposed = Approval { ..approved, filing: site.filing }
  before = records.findings(db, approved, all_records).tally.periods
  after = records.findings(db, proposed, all_records).tally.periods
  Effect {
    added_minutes: spans.minutes_outside(after, before, all_records.span()),
    removed_minutes: spans.minutes_outside(before, after, all_records.span()),
    flagged: newly_flagged(db, caller, version.id, approved, proposed),
  }
}

fn newly_flagged(
  db: State,
  caller: access.Caller,
  site_id: Str,
  approved: Approval,
  proposed: Approval,
) -> List<FlaggedStatement> {
  access.requests_for(db, caller, site_id).filter_map(request => {
    statement = try access.statement(db, caller, request.id)
    if statements.have_routes_changed(statement, approved) { return none }
    if not statements.have_routes_changed(statement, proposed) { return none }
    FlaggedStatement { id: request.id, number: statements.number_text(statement.number) }
  })
}
