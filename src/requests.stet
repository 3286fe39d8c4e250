// Clients request statements, and can cancel until they get an answer. An officer can decline one
// here, or issue it in statements.stet.
import calls
import codec
import json { Json }
import sha256
import time
import server/backend { Staff, Tx, User }
import server/private_rows { Private }
import ../share/findings { Findings, Overrun }
import ../share/oman_time { Minute }
import ../share/period { Period }
import ../share/route_dates
import ../share/spans { Span }
import ../share/wording { Purpose, Reason }
import ./access { Caller, Opened }
import ./account
import ./notices
import ./open_tabs { PageVersion }
import ./overruns
import ./own_closures { OwnClosure }
import ./records
import ./sites { ShownObjection }
import ./state { Approval, Objection, Request, Site, State }

const max_waiting = 10

pub data Wanted { first: time.Date, last: time.Date, purpose: Purpose }

// All that an officer goes by when they issue a statement. If any of it changes while they're
// looking, they have to look again.
pub data Basis {
  findings: Findings,
  overrun: Overrun,
  has_unapproved_change: Bool,
  own_closures: List<OwnClosure>,
}

pub Basis is Json

// The page sends this back to say what it showed, since years of closures wouldn't fit in a
// request.
pub fn Basis.digest(self) -> Text { codec.hex(sha256.sha256(json.encode(self))) }

// A digest leaves nothing out. Two bases can only share one if SHA-256 gives two texts one hash.
pub proof fn digests_tell_apart(a: Basis, b: Basis) {
  spec (text_a, text_b) = (json.encode(a), json.encode(b))
  claim if text_a == text_b { json.try_decode<Basis>(text_a) == a and a == b }
  claim if a.digest() == b.digest() { sha256.sha256(text_a) == sha256.sha256(text_b) }
}

pub data RequestFile {
  site_id: Text,
  site_name: Text,
  client_id: Text,
  client: Text,
  period: Period,
  purpose: Text,
  made_at: Minute,
  basis: Basis?,  // only while it waits, and its site is approved
  basis_digest: Text,
  day_without_route: time.Date?,  // the first, if a later approval has left it waiting with any
  objection: ShownObjection?,
  may_cancel: Bool,
  may_decide: Bool,
  page_version: PageVersion = PageVersion {},
}

export query one(user: User, db: State, id: Text) -> RequestFile {
  claim if succeeds {
    db.saved_request(id) is some(saved)
      and if saved.answer is :waiting {
        records.are_by_approved_routes(db, saved.site_id, saved.period, result.basis?.findings)
      } else {
        result.basis is none
      }
  }

  claim if succeeds {
    db.saved_request(id) is some(saved)
      and if saved.answer is :waiting and db.saved_site(saved.site_id)?.approval is some(approved) {
        result.day_without_route == approved.filing.first_day_without_route(saved.period)
      } else {
        result.day_without_route is none
      }
  }

  claim if succeeds { db.requests.row(id)?.owner == result.client_id }
  claim if succeeds and result.basis is some(shown) { result.basis_digest == shown.digest() }
  claim if succeeds and result.basis is some(shown) {
    db.requests.row(id)?.owner is some(client_id)
      and db.saved_request(id) is some(saved)
      and db.saved_site(saved.site_id)?.approval?.filing is some(approved)
      and overruns.is_right_and_complete(db, approved.routes, saved.period.span(), shown.overrun)
      and own_closures.are_listed(
        db,
        client_id,
        approved.routes,
        Span {
          start: shown.overrun.from else saved.period.span().start,
          end: shown.overrun.until else saved.period.span().end,
        },
        shown.own_closures,
      )
  }

  caller = access.reading(user)
  Opened { owner_id, row: request, .. } = access.request(db, caller, id)
  site = access.site(db, caller, request.site_id).row
  is_waiting = request.answer is :waiting
  approval = if is_waiting { site.approval } else { none }
  basis = approval.map(it => Basis(db, owner_id, site, it, request.period))
  RequestFile {
    site_id: request.site_id,
    site_name: site.on_record().name,
    client_id: owner_id,
    client: account.name_of(db, owner_id),
    period: request.period,
    purpose: request.purpose,
    made_at: oman_time.minute_of(request.made_at),
    basis_digest: basis?.digest() else "",
    basis,
    day_without_route: approval?.filing.first_day_without_route(request.period),
    objection: if request.answer is :declined(objection) {
      ShownObjection(db, objection)
    } else {
      none
    },
    may_cancel: is_waiting and access.may(caller, owner_id, :change),
    may_decide: is_waiting and access.may(caller, owner_id, :decide),
  }
}

pub fn Basis.new(
  db: State,
  client_id: Str,
  site: Site,
  approval: Approval,
  period: Period,
) -> Basis {
  spec approved = approval.filing.routes
  claim result.overrun == overruns.find(db, approved, period.span())
  claim result.own_closures
    == own_closures.find(db, client_id, approved, result.overrun.around(period.span()))

  (routes, days) = (approval.filing.routes, period.span())
  overrun = overruns.find(db, routes, days)
  Basis {
    findings: records.findings(db, approval, period),
    overrun,
    has_unapproved_change: site.filing != approval.filing,
    // A statement rests on the closures behind its overrun too, though they add no hours.
    own_closures: own_closures.find(db, client_id, routes, overrun.around(days)),
  }
}

export mutation make(_: User, edit db: State, edit tx: Tx, site_id: Text, wanted: Wanted) -> Text {
  // It's saved for the site and the days that were asked for, which have ended.
  claim if succeeds {
    db.saved_request(result) is some(saved)
      and saved.site_id == site_id
      and saved.period.first == wanted.first
      and saved.period.last == wanted.last
      and saved.purpose == wanted.purpose
      and wanted.last < oman_time.today(tx.now)
  }

  // Each of those days has an approved route in use.
  claim if succeeds {
    db.saved_request(result) is some(saved)
      and db.saved_site(site_id)?.approval is some(approved)
      and approved.filing.first_day_without_route(saved.period) is none
  }

  // It adds one waiting request, for the caller's own site. `State.rules` is proved from this.
  claim if succeeds {
    db.requests.differs_only_at(old db.requests, result)
      and (old db).requests.row(result) is none
      and db.requests.row(result)?.owner == tx.user_id
      and db.saved_request(result)?.answer is some(:waiting)
      and db.sites.row(site_id)?.owner == tx.user_id
  }

  Wanted { first, last, purpose } = wanted
  caller = access.acting(tx)
  approval = access.site_to(db, caller, :change, site_id).row.approval
    else fail calls.invalid("An officer has to approve this site's routes first.")
  asked = checked_period(first, last, tx.now)
  check_route_each_day(approval, asked)
  check_room(db, caller, site_id, asked)
  id = tx.new_id()
  db.requests.insert(id, Private(tx.user_id, Request {
    site_id,
    period: asked,
    purpose,
    made_at: tx.now,
  }))

  id
}

fn checked_period(first: time.Date, last: time.Date, now: Moment) -> Period {
  if first < oman_time.first_day {
    fail calls.invalid("The records begin in 2000. Check the year.", field: "first")
  }

  if last >= oman_time.today(now) {
    fail calls.invalid("A statement can only cover days that have ended.", field: "last")
  }

  period.between(first, last)
    else fail calls.invalid("The last day can't be before the first.", field: "last")
}

pub fn check_route_each_day(approval: Approval, days: Period) {
  if approval.filing.first_day_without_route(days) is some(day) {
    fail calls.invalid(route_dates.no_route_text(day))
  }
}

fn check_room(db: State, caller: Caller, site_id: Str, asked: Period) {
  waiting = access.requests_for(db, caller, site_id).filter(it => it.row.answer is :waiting)
  if waiting.any(it => it.row.period == asked) {
    fail calls.invalid("You've already asked for those days, and an officer hasn't answered yet.")
  }

  if waiting.size >= max_waiting {
    fail calls.invalid(
      "This site has {max_waiting} requests waiting. Cancel one, or wait for an answer."
    )
  }
}

// A request can't be edited, so its id is enough to say what someone saw.
export mutation cancel(_: User, edit db: State, edit tx: Tx, id: Text) {
  _ = access.waiting_request(db, access.acting(tx), :change, id)
  db.requests.remove(id)
}

export mutation decline(_: Staff, edit db: State, edit tx: Tx, id: Text, reason: Reason) {
  request = access.waiting_request(db, access.acting(tx), :decide, id)
  objection = Objection { reason, officer_id: tx.user_id, at: tx.now }
  db.requests.put(id, Private(request.owner_id, Request {
    ..request.row,
    answer: :declined(objection),
  }))

  notices.add(edit tx, request.owner_id, :request_declined, id)
}
