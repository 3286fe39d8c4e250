// How each kind of row may change. `State.rules` holds every change to these. In each, `was` is
// none for a row that's being added, and `now` is none for one that's being removed.
import server/private_rows { Private }
import server/saved_state { Tx }
import ./roles
import ./state { Closure, Request, Site, State }

pub fn keeps_history(was: Closure?, now: Closure?, tx: Tx) -> Bool {
  closure = now else return false
  is_signed = closure.current.officer_id == tx.user_id and closure.current.at == tx.now
  previous = was else return is_signed and closure.earlier.is_empty()
  is_signed
    and closure.crossing_id == previous.crossing_id
    and closure.earlier == previous.earlier + [previous.current]
}

pub fn is_filed_by_owner(was: Private<Site>?, now: Private<Site>?, tx: Tx) -> Bool {
  match (was, now) {
    (some(previous), some(site)) => site.owner == previous.owner
      and (site.owner == tx.user_id or inside(site).filing == inside(previous).filing)
    (some(site), none) | (none, some(site)) => site.owner == tx.user_id
    (none, none) => true
  }
}

pub fn is_approved_by_officer(was: Private<Site>?, now: Private<Site>?, tx: Tx) -> Bool {
  stored = now else return true
  site = inside(stored)
  previous = was else return site.approval is none
  if site.approval == inside(previous).approval { return true }
  if not may_decide(stored.owner, tx) { return false }
  approval = site.approval else return true
  approval.filing == inside(previous).filing and approval.officer_id == tx.user_id
}

pub fn is_next_step(was: Private<Request>?, now: Private<Request>?, after: State, tx: Tx) -> Bool {
  match (was, now) {
    (none, some(made)) => made.owner == tx.user_id
      and inside(made).answer is :waiting
      and after.sites.get(inside(made).site_id)?.owner == tx.user_id
    (some(cancelled), none) =>
      cancelled.owner == tx.user_id and inside(cancelled).answer is :waiting
    (some(previous), some(answered)) => may_decide(previous.owner, tx)
      and answered.owner == previous.owner
      and inside(previous) == Request { ..inside(answered), answer: :waiting }
    (none, none) => true
  }
}

fn may_decide(owner_id: Str, tx: Tx) -> Bool {
  roles.is_officer(tx.role) and tx.user_id != owner_id
}

// A claim in main.stet keeps any code but `State.rules` from reaching this.
fn inside<T>(stored: Private<T>) -> read T {
  from stored

  stored.read(private_rows.read_as(stored.owner)) else panic("an owner can read their own row")
}
