// Clients list their sites and routes, and officers approve the lists or send them back.
import calls { Edit, Seen }
import server/backend { Staff, Tx, User }
import server/private_rows { Private }
import ../share/filing { Filing, Route, max_routes }
import ../share/oman_time { Minute }
import ../share/route_dates { Dates }
import ../share/wording { Reason }
import ./access { Opened }
import ./account
import ./notices
import ./open_tabs { PageVersion }
import ./state { Approval, Objection, Site, State }

pub type Review = state.Review

// Anyone can join, so there's a limit to what one account can save.
const max_sites = 50

// A site as someone saw it when they decided. Every change to a site gives it a new revision.
pub data SiteVersion { id: Text, revision: Int }

pub data ShownApproval { filing: Filing, officer: Text, at: Minute }
pub data ShownObjection { reason: Text, officer: Text, at: Minute }

pub data SiteFile {
  version: SiteVersion,
  client_id: Text,
  client: Text,
  filing: Filing,
  sent_at: Minute,
  review: Review,
  approval: ShownApproval?,
  objections: List<ShownObjection>,
  may_change: Bool,
  may_remove: Bool,
  may_decide: Bool,
  page_version: PageVersion = PageVersion {},
}

export query one(user: User, db: State, id: Text) -> SiteFile {
  claim succeeds == access.may_read(user, db.sites.row(id))

  // The list that's shown is the one that has this revision.
  claim if succeeds {
    db.saved_site(id) is some(saved)
      and result.version == SiteVersion { id, revision: saved.revision }
      and result.filing == saved.filing
      and result.approval?.filing == saved.approval?.filing
  }

  claim if succeeds { db.sites.row(id)?.owner == result.client_id }

  // Whoever can open it is sent each reason, in order, with who gave it and when.
  claim if succeeds {
    db.saved_site(id)?.objections is some(saved)
      and result.objections.size == saved.size
      and every i, it in saved {
        result.objections[i].reason == it.reason
          and result.objections[i].officer == (db.names.row(it.officer_id) else "")
          and result.objections[i].at == oman_time.minute_of(it.at)
      }
  }

  caller = access.reading(user)
  site = access.site(db, caller, id)
  SiteFile {
    version: SiteVersion(site),
    client_id: site.owner_id,
    client: account.name_of(db, site.owner_id),
    filing: site.row.filing,
    sent_at: oman_time.minute_of(site.row.sent_at),
    review: site.row.review(),
    approval: site.row.approval.map(it => ShownApproval {
      filing: it.filing,
      officer: account.name_of(db, it.officer_id),
      at: oman_time.minute_of(it.at),
    }),
    objections: site.row.objections.map(it => ShownObjection(db, it)),
    may_change: access.may(caller, site.owner_id, :change),
    may_remove: access.may(caller, site.owner_id, :change)
      and access.requests_for(db, caller, id).is_empty(),
    may_decide: access.may(caller, site.owner_id, :decide),
  }
}

pub fn ShownObjection.new(db: State, saved: Objection) -> ShownObjection {
  ShownObjection {
    reason: saved.reason,
    officer: account.name_of(db, saved.officer_id),
    at: oman_time.minute_of(saved.at),
  }
}

fn SiteVersion.new(site: Opened<Site>) -> SiteVersion {
  SiteVersion { id: site.id, revision: site.row.revision }
}

// ## What a client does

export mutation add(_: User, edit db: State, edit tx: Tx, filing: Filing) -> Text {
  if db.sites.count_by(it => it.owner, tx.user_id) >= max_sites {
    fail calls.invalid("An account can have up to {max_sites} sites.")
  }

  check_routes(db, filing)
  id = tx.new_id()
  db.sites.insert(id, Private(tx.user_id, Site { filing, sent_at: tx.now }))
  id
}

// Any approval stays in force until an officer replaces it.
export mutation update(
  _: User,
  edit db: State,
  edit tx: Tx,
  id: Text,
  change: Edit<Filing>,
) -> Filing {
  site = access.site_to(db, access.acting(tx), :change, id)
  filing = change.over(site.row.filing)
  if filing == site.row.filing and not site.row.is_sent_back { return filing }
  check_routes(db, filing)
  save(edit db, site, Site { ..site.row, filing, sent_at: tx.now, is_sent_back: false })
  filing
}

export mutation remove(_: User, edit db: State, edit tx: Tx, seen: Seen<SiteVersion>) {
  site = access.site_to(db, access.acting(tx), :change, seen.value.id)
  seen.check_unchanged(SiteVersion(site))
  if db.has_requests(site.id) {
    fail calls.invalid("This site has requests or statements, so it has to stay on file.")
  }

  db.sites.remove(site.id)
}

fn check_routes(db: State, filing: Filing) {
  if filing.routes.is_empty() {
    fail calls.invalid("List at least one route to the main road.")
  }

  if filing.routes.size > max_routes {
    fail calls.invalid("A site can have up to {max_routes} routes.")
  }

  for route in filing.routes {
    if not route.crossing_ids.all(id => db.crossings.has(id)) {
      fail calls.invalid("“{route.name}” has a crossing that isn't in the register.")
    }

    if Set.of(route.crossing_ids).size < route.crossing_ids.size {
      fail calls.invalid("“{route.name}” has the same crossing twice.")
    }

    check_dates(route)
  }
}

fn check_dates(route: Route) {
  Dates { first, last } = route.dates
  if [first, last].any(it => it is some(day) and day < oman_time.first_day) {
    fail calls.invalid("“{route.name}” has a date before 2000. Check the year.")
  }

  if first is some(from) and last is some(to) and to < from {
    fail calls.invalid("“{route.name}” has a last day that's before its first.")
  }
}

// ## What an officer does

export mutation approve(_: Staff, edit db: State, edit tx: Tx, seen: Seen<SiteVersion>) {
  // What's approved is the list that had the revision that the officer saw.
  claim if succeeds {
    (old db).saved_site(seen.value.id) is some(shown)
      and shown.revision == seen.value.revision
      and db.saved_site(seen.value.id)?.approval?.filing == shown.filing
  }

  site = waiting_site(db, tx, seen)
  approval = Approval { filing: site.row.filing, officer_id: tx.user_id, at: tx.now }
  save(edit db, site, Site { ..site.row, approval, objections: [] })
  notices.add(edit tx, site.owner_id, :routes_approved, site.id)
}

spec fn is_sent_back_for(db: State, id: Str, reason: Str) -> Bool {
  db.saved_site(id) is some(saved)
    and saved.is_sent_back
    and saved.objections.last()?.reason == reason
}

export mutation send_back(
  _: Staff,
  edit db: State,
  edit tx: Tx,
  seen: Seen<SiteVersion>,
  reason: Reason,
) {
  claim if succeeds { is_sent_back_for(db, seen.value.id, reason) }

  site = waiting_site(db, tx, seen)
  save(edit db, site, objected_to(site.row, reason, tx))
  notices.add(edit tx, site.owner_id, :routes_sent_back, site.id)
}

// For a list that turns out to be wrong, as when it leaves out a road.
export mutation withdraw_approval(
  _: Staff,
  edit db: State,
  edit tx: Tx,
  seen: Seen<SiteVersion>,
  reason: Reason,
) {
  claim if succeeds {
    db.saved_site(seen.value.id) is some(saved) and saved.approval is none
  }

  claim if succeeds { is_sent_back_for(db, seen.value.id, reason) }

  site = site_as_seen(db, tx, seen)
  if site.row.approval is none { fail calls.invalid("This site has no approval to withdraw.") }
  save(edit db, site, Site { ..objected_to(site.row, reason, tx), approval: none })
  notices.add(edit tx, site.owner_id, :approval_withdrawn, site.id)
}

fn objected_to(site: Site, reason: Reason, tx: Tx) -> Site {
  objection = Objection { reason, officer_id: tx.user_id, at: tx.now }
  Site { ..site, objections: site.objections + [objection], is_sent_back: true }
}

fn waiting_site(db: State, tx: Tx, seen: Seen<SiteVersion>) -> Opened<Site> {
  site = site_as_seen(db, tx, seen)
  if site.row.review() is not :waiting {
    fail calls.invalid("These routes have already been reviewed.")
  }

  site
}

fn site_as_seen(db: State, tx: Tx, seen: Seen<SiteVersion>) -> Opened<Site> {
  site = access.site_to(db, access.acting(tx), :decide, seen.value.id)
  seen.check_unchanged(SiteVersion(site))
  site
}

fn save(edit db: State, site: Opened<Site>, changed: Site) {
  db.sites.put(site.id, Private(site.owner_id, Site { ..changed, revision: site.row.revision + 1 }))
}
