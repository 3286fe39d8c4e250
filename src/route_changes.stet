// A date can gain a client hours. This tells an officer what a waiting change to an approved list
// would do, before they decide on it.
import time
import server/backend { Staff }
import ../share/filing { Route }
import ../share/oman_time
import ../share/period { Period }
import ../share/spans
import ./access
import ./records
import ./roles
import ./sites { SiteVersion }
import ./state { Approval, State }
import ./statements
import ./warnings

pub data FlaggedStatement { key id: Text, number: Text }

// `flagged` has the statements that would get a warning about their routes, or one about their
// overrun, that they don't have now.
pub data Effect { added_minutes: Int, removed_minutes: Int, flagged: List<FlaggedStatement> }

// Unlike `Range.all_records`, this doesn't end today, since a query that takes the time is run
// again every two seconds.
const from_2000_on = Period {
  first: oman_time.first_day,
  last: time.Date { year: 9999, month: 12, day: 31 },
}

// The minutes in which a site has no road out by the routes `to`, and isn't cut off by `from`.
spec fn minutes_gained(db: State, from: [Route], to: [Route]) -> Int {
  range_list(from_2000_on.span().start, from_2000_on.span().end).count(minute => {
    records.had_no_road(db, to, minute) and not records.had_no_road(db, from, minute)
  })
}

// It answers one of the site's requests, and only gets one of those warnings if the change is
// approved.
spec fn is_newly_flagged(
  db: State,
  id: Str,
  site_id: Str,
  approved: Approval,
  proposed: Approval,
) -> Bool {
  db.saved_request(id)?.site_id == site_id
    and db.saved_statement(id) is some(saved)
    and ((not warnings.have_routes_changed(saved, approved)
        and warnings.have_routes_changed(saved, proposed))
      or (warnings.records_give_its_overrun(db, saved, approved)
        and not warnings.records_give_its_overrun(db, saved, proposed)))
}

// `listed` has each such statement, with its number, and no others.
spec fn are_listed(
  db: State,
  site_id: Str,
  approved: Approval,
  proposed: Approval,
  listed: [FlaggedStatement],
) -> Bool {
  every it in listed {
    is_newly_flagged(db, it.id, site_id, approved, proposed)
      and db.saved_statement(it.id) is some(saved)
      and it.number == statements.number_text(saved.number)
  }
    and every id: Text {
      if is_newly_flagged(db, id, site_id, approved, proposed) {
        any it in listed { it.id == id }
      }
    }
}

// Gives none unless that version is the site's latest, and is a waiting change to an approved list.
// So the answer is never about another list than the one that's shown.
export query effect(staff: Staff, db: State, version: SiteVersion) -> Effect? {
  claim if succeeds {
    db.saved_site(version.id) is some(saved)
      and (result is not none)
        == (saved.revision == version.revision
          and saved.review() is :waiting
          and saved.approval is not none)
  }

  claim if succeeds and result is some(sent) {
    db.saved_site(version.id) is some(saved)
      and saved.approval is some(current)
      and sent.added_minutes == minutes_gained(db, current.filing.routes, saved.filing.routes)
      and sent.removed_minutes == minutes_gained(db, saved.filing.routes, current.filing.routes)
  }

  // The server lets nobody else be `Staff`, but the prover can't see that.
  claim if succeeds and result is some(sent) and roles.is_officer(staff.role) {
    db.saved_site(version.id) is some(saved)
      and saved.approval is some(current)
      and are_listed(
        db,
        version.id,
        current,
        Approval { ..current, filing: saved.filing },
        sent.flagged,
      )
  }

  caller = access.reviewing(staff)
  site = access.site(db, caller, version.id).row
  if site.revision != version.revision or site.review() is not :waiting { return none }
  approved = try site.approval
  proposed = Approval { ..approved, filing: site.filing }
  window = from_2000_on.span()
  before = records.periods(db, approved.filing.routes, window)
  after = records.periods(db, proposed.filing.routes, window)
  Effect {
    added_minutes: spans.minutes_outside(after, before, window),
    removed_minutes: spans.minutes_outside(before, after, window),
    flagged: newly_flagged(db, caller, version.id, approved, proposed),
  }
}

fn newly_flagged(
  db: State,
  caller: access.Caller,
  site_id: Str,
  approved: Approval,
  proposed: Approval,
) -> List<FlaggedStatement> {
  claim if caller.is_officer { are_listed(db, site_id, approved, proposed, result) }

  access.requests_for(db, caller, site_id).filter_map(request => {
    statement = try access.statement(db, caller, request.id)
    if not warnings.would_gain_one(db, statement, approved, proposed) { return none }
    FlaggedStatement { id: request.id, number: statements.number_text(statement.number) }
  })
}
