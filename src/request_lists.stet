// The lists of requests and statements. A client gets their own, and an officer gets everyone's.
import fields
import text_search
import extra/data_table { Query, ServerPage }
import server/backend { User }
import ../share/oman_time { Minute }
import ../share/period { Period }
import ./access { Caller, Opened }
import ./account
import ./state { Request, Site, State }
import ./statements
import ./warnings { Warning }

pub type Status = waiting | issued | declined

pub data ListedRequest {
  key id: Text,
  site: Text,
  client: Text,
  period: Period,
  made_at: Minute,
  status: Status,
  number: Text = "",
  minutes: Int? = none,  // the statement's, once it's issued
  warnings: List<Warning> = [],
}

pub ListedRequest is fields.Fields

// If the request has a statement, the row says what that says.
spec fn tells_its_statement(db: State, caller: Caller, row: ListedRequest) -> Bool {
  saved = access.statement(db, caller, row.id) else return true
  row.site == saved.findings.site
    and row.client == saved.client
    and row.period == saved.findings.period
    and row.number == statements.number_text(saved.number)
    and row.minutes == saved.findings.tally.minutes
}

spec fn has_its_warnings(db: State, caller: Caller, row: ListedRequest) -> Bool {
  saved = access.statement(db, caller, row.id) else return true
  warnings.are_due(db, saved, db.saved_site(saved.site_id)?.approval, :listed, row.warnings)
}

export query all(user: User, db: State, query: Query) -> ServerPage<ListedRequest> {
  claim if succeeds {
    every row in result.rows { tells_its_statement(db, access.reading(user), row) }
      and every row in result.rows { has_its_warnings(db, access.reading(user), row) }
  }

  caller = access.reading(user)
  var page =
    page_for(query, access.requests(db, caller).map(request => listed(db, caller, request)))
  page.rows = page.rows.map(row => with_warnings(db, caller, row))
  page
}

fn page_for(query: Query, take requests: List<ListedRequest>) -> ServerPage<ListedRequest> {
  claim every row in result.rows { requests.has(row) }

  (words, statuses) = (query.search_words(), query.filter_values("status"))
  var found = requests
  found.retain(it => statuses.is_empty() or statuses.has(it.status.name))
  found.retain(
    it => words.all(word => text_search.contains("{it.site} {it.client} {it.number}", word))
  )

  order = query.order("-requested")
  match order.field {
    "site" => found.sort_by(it => text_search.fold(it.site))
    "days" => found.sort_by(it => it.period.first)
    else => found.sort_by(it => it.made_at)
  }

  if order.is_descending { found.reverse() }
  query.page_of(found)
}

// Gives the newest first.
export query of_site(user: User, db: State, id: Text) -> List<ListedRequest> {
  claim if succeeds {
    every row in result { tells_its_statement(db, access.reading(user), row) }
      and every row in result { has_its_warnings(db, access.reading(user), row) }
  }

  caller = access.reading(user)
  site = access.site(db, caller, id)
  access.requests_for(db, caller, site.id)
    .reversed()
    .map(it => with_warnings(db, caller, listed(db, caller, it)))
}

// Gives the one that has waited longest first.
export query waiting(user: User, db: State) -> List<ListedRequest> {
  caller = access.reading(user)
  access.requests(db, caller)
    .filter(it => it.row.answer is :waiting)
    .map(it => listed(db, caller, it))
}

fn listed(db: State, caller: Caller, request: Opened<Request>) -> ListedRequest {
  row = ListedRequest {
    id: request.id,
    site: requested_site(db, caller, request.row.site_id).on_record().name,
    client: account.name_of(db, request.owner_id),
    period: request.row.period,
    made_at: oman_time.minute_of(request.row.made_at),
    status: match request.row.answer {
      :waiting => :waiting
      :issued(_) => :issued
      :declined(_) => :declined
    },
  }

  // The site may have been renamed since the statement was issued.
  statement = access.statement(db, caller, request.id) else return row
  ListedRequest {
    ..row,
    site: statement.findings.site,
    client: statement.client,
    period: statement.findings.period,
    number: statements.number_text(statement.number),
    minutes: statement.findings.tally.minutes,
  }
}

// This works a statement's hours out again, so it's only done for the rows that are shown.
pub fn with_warnings(db: State, caller: Caller, row: ListedRequest) -> ListedRequest {
  statement = access.statement(db, caller, row.id) else return row
  approval_now = requested_site(db, caller, statement.site_id).approval
  ListedRequest { ..row, warnings: warnings.find(db, statement, approval_now, :listed) }
}

fn requested_site(db: State, caller: Caller, id: Str) -> Site {
  access.site(db, caller, id).row catch _ { panic("a site that has requests isn't removed") }
}
