// How each kind of row may change. `State.rules` holds every change to these. In each, `was` is
// none for a row that's being added, and `now` is none for one that's being removed.
import server/private_rows { Private }
import server/saved_state { Tx }
import ./overruns
import ./records
import ./roles
import ./state { Closure, Request, Site, State, Statement }

pub fn keeps_history(was: Closure?, now: Closure?, tx: Tx) -> Bool {
  closure = now else return false
  is_signed = closure.current.officer_id == tx.user_id and closure.current.at == tx.now
  previous = was else return is_signed and closure.earlier.is_empty()
  is_signed
    and not closure.current.reason.is_blank()
    and closure.crossing_id == previous.crossing_id
    and closure.earlier == previous.earlier + [previous.current]
}

pub fn is_filed_by_owner(was: Private<Site>?, now: Private<Site>?, tx: Tx) -> Bool {
  match (was, now) {
    (some(previous), some(site)) => site.owner == previous.owner
      and (site.owner == tx.user_id
        or (roles.is_officer(tx.role) and inside(site).filing == inside(previous).filing))
    (some(site), none) | (none, some(site)) => site.owner == tx.user_id
    (none, none) => true
  }
}

pub fn is_approved_by_officer(was: Private<Site>?, now: Private<Site>?, tx: Tx) -> Bool {
  stored = now else return true
  site = inside(stored)
  previous = was else return site.approval is none
  if site.approval == inside(previous).approval { return true }
  if not may_decide(stored.owner, tx) { return false }
  approval = site.approval else return true
  approval.filing == inside(previous).filing
    and approval.officer_id == tx.user_id
    and approval.at == tx.now
}

// An officer's decision names the revision that they saw, so no two versions of a site may share
// one.
pub fn raises_revision(was: Private<Site>?, now: Private<Site>?) -> Bool {
  previous = was else return true
  site = now else return true
  inside(site).revision > inside(previous).revision
}

// A new approval clears them. Otherwise they stay as they were, and an officer may add their own.
pub fn keeps_objections(was: Private<Site>?, now: Private<Site>?, tx: Tx) -> Bool {
  stored = now else return true
  site = inside(stored)
  previous = was else return site.objections.is_empty()
  if site.approval is not none and site.approval != inside(previous).approval {
    return site.objections.is_empty()
  }

  if site.objections == inside(previous).objections { return true }
  added = site.objections.last() else return false
  may_decide(stored.owner, tx)
    and site.is_sent_back
    and added.officer_id == tx.user_id
    and added.at == tx.now
    and site.objections == inside(previous).objections + [added]
}

pub fn is_requested_by_owner(
  was: Private<Request>?,
  now: Private<Request>?,
  after: State,
  tx: Tx,
) -> Bool {
  match (was, now) {
    (none, some(made)) => made.owner == tx.user_id
      and inside(made).answer is :waiting
      and after.sites.get(inside(made).site_id)?.owner == tx.user_id
    (some(cancelled), none) =>
      cancelled.owner == tx.user_id and inside(cancelled).answer is :waiting
    else => true
  }
}

pub fn is_answered_by_officer(was: Private<Request>?, now: Private<Request>?, tx: Tx) -> Bool {
  previous = was else return true
  answered = now else return true
  may_decide(previous.owner, tx)
    and answered.owner == previous.owner
    and inside(previous).answer is :waiting
    and asks_the_same(inside(previous), inside(answered))
}

fn asks_the_same(a: Request, b: Request) -> Bool {
  Request { site_id, period, purpose, made_at, answer: _ } = a
  site_id == b.site_id and period == b.period and purpose == b.purpose and made_at == b.made_at
}

// The request has to be answered in the same change, so `is_answered_by_officer` says by whom.
pub fn answers_request(id: Str, now: Private<Statement>?, before: State, after: State) -> Bool {
  issued = now else return false
  asked = before.requests.get(id) else return false
  answered = after.requests.get(id) else return false
  (statement, request) = (inside(issued), inside(asked))
  issued.owner == asked.owner
    and request.answer is :waiting
    and inside(answered).answer == :issued(statement.number)
    and statement.site_id == request.site_id
    and statement.purpose == request.purpose
}

pub fn has_its_statement(id: Str, now: Private<Request>?, after: State) -> Bool {
  request = now else return true
  inside(request).answer is not :issued(_) or after.statements.has(id)
}

pub fn matches_records(id: Str, now: Private<Statement>?, before: State) -> Bool {
  issued = now else return false
  asked = before.requests.get(id) else return false
  site = before.sites.get(inside(asked).site_id) else return false
  approval = inside(site).approval else return false
  inside(issued).approval == approval
    and inside(issued).findings == records.findings(before, approval, inside(asked).period)
    and inside(issued).overrun
      == overruns.find(before, approval.filing.routes, inside(asked).period.span())
}

// `matches_records` says that these are the site's approved routes, and the days that were asked
// for.
pub fn has_route_each_day(now: Private<Statement>?) -> Bool {
  issued = now else return false
  statement = inside(issued)
  statement.approval.filing.first_day_without_route(statement.findings.period) is none
}

// The names are read here, and not by the function that issuing uses, so one slip can't be in both.
pub fn names_its_people(now: Private<Statement>?, before: State, tx: Tx) -> Bool {
  issued = now else return false
  statement = inside(issued)
  statement.client == (before.names.get(issued.owner) else "")
    and statement.officer == (before.names.get(tx.user_id) else "")
    and statement.issued_at == tx.now
}

fn may_decide(owner_id: Str, tx: Tx) -> Bool {
  roles.is_officer(tx.role) and tx.user_id != owner_id
}

// A claim in main.stet keeps any code but `State.rules` from reaching this.
fn inside<T>(stored: Private<T>) -> read T {
  from stored

  stored.read(private_rows.read_as(stored.owner)) else panic("an owner can read their own row")
}
