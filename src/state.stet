// What the server saves, and the rules that every change has to follow. Rows are held in memory,
// and each change is synced to a log on disk before the reply is sent.
import unicode
import server/members
import server/private_rows { Private }
import server/saved_state
import server/store
import ../share/filing { Filing }
import ../share/findings { Findings, Overrun }
import ../share/oman_time
import ../share/period { Period }
import ../share/spans { Span }
import ../share/wording { Name, Note, Purpose, Reason }
import ./check_code
import ./earlier_sites { SiteV1 }
import ./roles { Role }
import ./rules

// A place where a road runs through a wadi.
pub data Crossing { name: Name, wadi: Name, wilayat: Name }

pub data CrossingIndexes { name: store.Index<Text> }

pub CrossingIndexes is store.Indexes<Text, Crossing> {
  fn add_keys(edit self, _id: Text, crossing: Crossing) {
    @name.add_unique(unicode.name_key(crossing.name))
  }
}

// One version of a closure. `source` is how the officer knew, and `reason` is why they changed it.
pub data Entry {
  span: Span,
  source: Note,
  is_withdrawn: Bool = false,
  reason: Note = "",
  officer_id: Text,
  at: Moment,
}

pub data Closure { crossing_id: Text, current: Entry, earlier: List<Entry> = [] }

pub fn Closure.followed_by(self, entry: Entry) -> Closure {
  Closure { crossing_id: @crossing_id, current: entry, earlier: @earlier + [@current] }
}

pub fn Closure.has_version_by(self, officer_id: Str) -> Bool {
  @current.officer_id == officer_id or @earlier.any(it => it.officer_id == officer_id)
}

pub const longest_brief_closure = 14 * 24 * 60

// The closures that count, by crossing. A brief one can only touch some days if it began in them or
// just before, so it's also sorted by its start. Lengthy ones are rare.
pub data ClosureIndexes { brief: store.Index<(Text, Int)>, lengthy: store.Index<Text> }

pub ClosureIndexes is store.Indexes<Text, Closure> {
  fn add_keys(edit self, _id: Text, closure: Closure) {
    if closure.current.is_withdrawn { return }
    if closure.current.span.minutes() <= longest_brief_closure {
      @brief.add((closure.crossing_id, closure.current.span.start))
    } else {
      @lengthy.add(closure.crossing_id)
    }
  }
}

pub data Approval { filing: Filing, officer_id: Text, at: Moment }
pub data Objection { reason: Reason, officer_id: Text, at: Moment }

// `filing` is the latest that the client has sent. Hours are only worked out from `approval`'s.
pub data Site {
  filing: Filing,
  sent_at: Moment,
  approval: Approval? = none,
  revision: Int = 1,

  // Why an approval was withdrawn or a list sent back, each time since one was last approved. The
  // oldest is first.
  objections: List<Objection> = [],
  is_sent_back: Bool = false,  // from an objection until the client sends a list in answer
} where not is_sent_back or not objections.is_empty()

pub Site is store.Row {
  version = 2
  fn upgrade(take old: SiteV1) -> Site { old.upgraded() }
}

// Where a site's latest filing stands.
pub type Review = waiting | approved | sent_back

pub fn Site.review(self) -> Review {
  if @approval?.filing == @filing { return :approved }
  if @is_sent_back { :sent_back } else { :waiting }
}

// A site goes by its approved name, if it has one.
pub fn Site.on_record(self) -> Filing { @approval?.filing else @filing }

pub data SiteIndexes { owner: store.Index<Text> }

pub SiteIndexes is store.Indexes<Text, Private<Site>> {
  fn add_keys(edit self, _id: Text, site: Private<Site>) { @owner.add(site.owner) }
}

pub type Answer = waiting | issued(number: Int) | declined(Objection)

pub data Request {
  site_id: Text,
  period: Period,
  purpose: Purpose,
  made_at: Moment,
  answer: Answer = :waiting,
}

pub data RequestIndexes { owner: store.Index<Text>, site: store.Index<Text> }

pub RequestIndexes is store.Indexes<Text, Private<Request>> {
  fn add_keys(edit self, _id: Text, request: Private<Request>) {
    @owner.add(request.owner)
    @site.add(request.read_for_index(@site).site_id)
  }
}

// It has its own copy of all that it says, so no change to another row can change it. `site_id` and
// `approval` aren't printed, and are kept to tell whether its closures or routes change later.
pub data Statement {
  number: Int,
  code: Text,
  client: Text,
  purpose: Text,
  officer: Text,
  issued_at: Moment,
  site_id: Text,
  approval: Approval,
  findings: Findings,
  overrun: Overrun = Overrun {},  // One from before these were saved has none.
}

pub data StatementIndexes { number: store.Index<Int>, code: store.Index<Text> }

pub StatementIndexes is store.Indexes<Text, Private<Statement>> {
  fn add_keys(edit self, _id: Text, statement: Private<Statement>) {
    @number.add_unique(statement.read_for_index(@number).number)
    @code.add_unique(check_code.fingerprint(statement.read_for_index(@code).code))
  }
}

pub type State {
  // By user id. Show these to others, and not email addresses.
  pub names: store.Table<Text, Name> = store.Table(),
  pub crossings: store.Table<Text, Crossing, store.InMemory, CrossingIndexes> = store.Table(),
  pub closures: store.Table<Text, Closure, store.InMemory, ClosureIndexes> = store.Table(),
  pub sites: store.Table<Text, Private<Site>, store.InMemory, SiteIndexes> = store.Table(),
  pub requests: store.Table<Text, Private<Request>, store.InMemory, RequestIndexes> = store.Table(),
  // By the id of the request.
  pub statements: store.Table<Text, Private<Statement>, store.InMemory, StatementIndexes> =
    store.Table(),
}

pub State is store.Tables

pub fn State.has_requests(self, site_id: Str) -> Bool {
  claim result == any id: Text { @saved_request(id)?.site_id == site_id }

  spec asking = @requests.rows_with(it => it.site, site_id)
  prove if asking.keys().first() is some(id) { @saved_request(id)?.site_id == site_id }
  @requests.count_by(it => it.site, site_id) > 0
}

// How a claim looks inside a private row. It's never built, so no query can use it.
pub spec fn contents<T>(stored: Private<T>?) -> T? {
  row = try stored
  row.read(private_rows.read_as(row.owner))
}

pub spec fn State.saved_site(self, id: Str) -> Site? { contents(@sites.row(id)) }
pub spec fn State.saved_request(self, id: Str) -> Request? { contents(@requests.row(id)) }
pub spec fn State.saved_statement(self, id: Str) -> Statement? { contents(@statements.row(id)) }

pub const database = saved_state.Database<State>.new()

// Users sign in with an email address that they've shown is theirs. Their session is in a cookie.
pub const store_options: saved_state.Options = saved_state.Options {
  members: members.Options {
    token_transport: :cookie,
    names: :confirmed_emails,
    top_role: Role.admin.rank(),  // so that an admin who leaves can be removed by another
  },
}

pub State is saved_state.Stored {
  keeps_members = true
  keeps_jobs = true
  staff_role = Role.officer.rank()  // The lowest rank for an export that takes `Staff`.

  // This runs after every change, whichever mutation, job or sign-up made it. If a rule is broken,
  // nothing is saved. Each `proved require` also shows that no mutation can break its rule.
  fn rules(before: State, after: State, edit tx: saved_state.Tx) {
    // A new table won't compile until it's listed here.
    State { names, crossings, closures, sites, requests, statements } = after
    is_officer = roles.is_officer(tx.role)

    only_own_name = names.all_changes(before.names, (member_id, _, _) => member_id == tx.user_id)
    tx.guard_rule("only an officer can set someone else's name", only_own_name or is_officer)

    kept_crossings = tx.keeps_rule(
      "only an officer can change a crossing, and none is removed",
      crossings.all_changes(before.crossings, (_, _, saved) => is_officer and saved is not none),
    )
    proved require kept_crossings

    kept_closures = tx.keeps_rule(
      "only an officer can change a closure",
      closures.all_changes(before.closures, (_, _, _) => is_officer),
    )
    proved require kept_closures

    kept_history = tx.keeps_rule(
      "a closure is never erased, and each version says who made it and why",
      closures.all_changes(before.closures, (_, was, now) => rules.keeps_history(was, now, tx)),
    )
    proved require kept_history

    this_minute = oman_time.minute_of(tx.now)
    kept_afterward = tx.keeps_rule(
      "a closure is recorded after it has ended, at a crossing in the register",
      closures.all_new_values(before.closures, it => it.current.span.end, end => end <= this_minute)
        and closures.all_new_values(before.closures, it => it.crossing_id, id => crossings.has(id)),
    )
    proved require kept_afterward

    kept_filings = tx.keeps_rule(
      "only its client can add a site, change what's listed for it or remove it",
      sites.all_changes(before.sites, (_, was, now) => rules.is_filed_by_owner(was, now, tx)),
    )
    proved require kept_filings

    kept_approvals = tx.keeps_rule(
      "only an officer can approve a site, as its client listed it, and never their own",
      sites.all_changes(before.sites, (_, was, now) => rules.is_approved_by_officer(was, now, tx)),
    )
    proved require kept_approvals

    kept_revisions = tx.keeps_rule(
      "every change to a site raises its revision",
      sites.all_changes(before.sites, (_, was, now) => rules.raises_revision(was, now)),
    )
    proved require kept_revisions

    kept_objections = tx.keeps_rule(
      "each reason that an officer gives stays with its site until a list is next approved",
      sites.all_changes(before.sites, (_, was, now) => rules.keeps_objections(was, now, tx)),
    )
    proved require kept_objections

    kept_requests = tx.keeps_rule(
      "only a site's client can make a request, or cancel it while it waits",
      requests.all_changes(
        before.requests,
        (_, was, now) => rules.is_requested_by_owner(was, now, after, tx),
      ),
    )
    proved require kept_requests

    kept_answers = tx.keeps_rule(
      "a request is answered once, by an officer who didn't make it",
      requests.all_changes(
        before.requests,
        (_, was, now) => rules.is_answered_by_officer(was, now, tx),
      ),
    )
    proved require kept_answers

    kept_sites = tx.keeps_rule(
      "a site that has requests isn't removed",
      sites.all_changes(
        before.sites,
        (id, _, now) => now is not none or not after.has_requests(id),
      ),
    )
    proved require kept_sites

    kept_statements = tx.keeps_rule(
      "an issued statement is never changed or removed",
      statements.all_old_rows(before.statements, _ => false),
    )
    proved require kept_statements

    kept_issuing = tx.keeps_rule(
      "a statement answers a waiting request",
      statements.all_changes(
        before.statements,
        (id, _, now) => rules.answers_request(id, now, before, after),
      ),
    )
    proved require kept_issuing

    kept_issued = tx.keeps_rule(
      "a request is only marked as issued with its statement",
      requests.all_changes(
        before.requests,
        (id, _, now) => rules.has_its_statement(id, now, after),
      ),
    )
    proved require kept_issued

    kept_findings = tx.keeps_rule(
      "a statement has what the records say for its site's approved routes and its days",
      statements.all_changes(
        before.statements,
        (id, _, now) => rules.matches_records(id, now, before),
      ),
    )
    proved require kept_findings

    kept_days = tx.keeps_rule(
      "no statement is issued for a day with no approved route in use",
      statements.all_changes(before.statements, (_, _, now) => rules.has_route_each_day(now)),
    )
    proved require kept_days

    kept_sign_off = tx.keeps_rule(
      "a statement names its client and the officer who issued it, and says when",
      statements.all_changes(
        before.statements,
        (_, _, now) => rules.names_its_people(now, before, tx),
      ),
    )
    proved require kept_sign_off
  }
}
