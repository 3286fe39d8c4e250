// Officers issue statements, and nobody changes them. Each has the same id as its request.
import calls { Seen }
import server/backend { After, Staff, Tx, User }
import server/private_rows { Private }
import ../share/findings { Findings, Overrun }
import ../share/oman_time { Minute }
import ../share/spans { are_apart, covers }
import ./access
import ./account
import ./check_code
import ./notices
import ./overruns
import ./own_closures
import ./records
import ./requests { Basis }
import ./state { Approval, Request, State, Statement }

// What's printed. All of it was saved when the statement was issued.
pub data Document {
  number: Text,
  code: Text,
  client: Text,
  purpose: Text,
  officer: Text,
  issued_at: Minute,
  findings: Findings,
  overrun: Overrun,
}

// A statement, with what has happened since, which is shown beside it and not on it.
pub data StatementFile {
  document: Document,
  corrected_minutes: Int?,
  have_routes_changed: Bool,
  has_overrun_changed: Bool,
}

spec fn StatementFile.has_warning(self) -> Bool {
  @corrected_minutes is not none or @have_routes_changed or @has_overrun_changed
}

pub fn number_text(number: Int) -> Text { "S-{number.zero_pad(5)}" }

// Gives none unless the request has been answered with a statement.
export query for_request(user: User, db: State, id: Text) -> StatementFile? {
  // What's printed is what was saved, and the warnings beside it are about that statement.
  claim if succeeds and result is some(file) {
    db.saved_statement(id) is some(saved)
      and prints(file.document, saved)
      and file.corrected_minutes == corrected_minutes(db, saved)
      and db.saved_request(id) is some(asked)
      and file.have_routes_changed
        == have_routes_changed(saved, db.saved_site(asked.site_id)?.approval)
      and file.has_overrun_changed
        == has_overrun_changed(db, saved, db.saved_site(asked.site_id)?.approval)
  }

  // Nobody is shown a line that the records no longer give, unless they're warned.
  claim if succeeds and result is some(file) and not file.has_warning() {
    db.saved_statement(id) is some(saved)
      and db.saved_request(id) is some(asked)
      and db.saved_site(asked.site_id)?.approval is some(approval)
      and has_true_lines(db, saved, approval)
  }

  claim if succeeds {
    (result is not none) == access.may_read(user, db.statements.row(id))
  }

  caller = access.reading(user)
  request = access.request(db, caller, id).row
  statement = try access.statement(db, caller, id)
  approval_now = access.site(db, caller, request.site_id).row.approval
  StatementFile {
    document: Document(statement),
    corrected_minutes: corrected_minutes(db, statement),
    have_routes_changed: have_routes_changed(statement, approval_now),
    has_overrun_changed: has_overrun_changed(db, statement, approval_now),
  }
}

spec fn prints(document: Document, saved: Statement) -> Bool {
  Document { number, code, client, purpose, officer, issued_at, findings, overrun } = document
  number == number_text(saved.number)
    and code == saved.code
    and client == saved.client
    and purpose == saved.purpose
    and officer == saved.officer
    and issued_at == oman_time.minute_of(saved.issued_at)
    and findings == saved.findings
    and overrun == saved.overrun
}

fn Document.new(statement: Statement) -> Document {
  Document {
    number: number_text(statement.number),
    code: statement.code,
    client: statement.client,
    purpose: statement.purpose,
    officer: statement.officer,
    issued_at: oman_time.minute_of(statement.issued_at),
    findings: statement.findings,
    overrun: statement.overrun,
  }
}

// Minute by minute, the log still gives the periods that the statement has.
pub spec fn still_stands(db: State, statement: Statement) -> Bool {
  (found, routes) = (statement.findings, statement.approval.filing.routes)
  every minute: Int {
    covers(found.tally.periods, minute)
      == (found.period.span().has(minute) and records.had_no_road(db, routes, minute))
  }
}

// What the log gives now for the statement's routes and days, or none if its periods still stand.
pub fn corrected_minutes(db: State, statement: Statement) -> Int? {
  spec issued = statement.findings.tally
  spec days = statement.findings.period.span()
  spec minutes_now = range_list(days.start, days.end)
    .count(minute => records.had_no_road(db, statement.approval.filing.routes, minute))

  // A period that has moved raises a warning, even if it's as long as it was.
  claim if result is some(minutes) { minutes == minutes_now } else { still_stands(db, statement) }

  // There's no false alarm. A statement's periods are apart when it's issued.
  claim if are_apart(issued.periods)
      and still_stands(db, statement)
      and issued.minutes == minutes_now {
    result is none
  }

  tally = records.findings(db, statement.approval, statement.findings.period).tally
  prove if are_apart(issued.periods) and still_stands(db, statement) {
    tally.periods == issued.periods
  } by {
    spans.same_minutes_same_spans(tally.periods, issued.periods)
  }

  if tally == statement.findings.tally { none } else { tally.minutes }
}

// Only the statement's own days count. Renaming, reordering or repeating a route doesn't, but
// losing the approval does.
pub fn have_routes_changed(statement: Statement, approval_now: Approval?) -> Bool {
  spec issued = statement.approval.filing
  spec days = statement.findings.period.span()

  // There's no warning exactly when the site is still approved, for routes over the same crossings.
  claim result
    != (approval_now?.filing is some(now) and every minute in days.start..days.end {
      now.has_routes_of(issued, minute) and issued.has_routes_of(now, minute)
    })

  claim if approval_now?.filing.routes == issued.routes { not result }

  approval = approval_now else return true
  not approval.filing.has_same_routes(statement.approval.filing, statement.findings.period)
}

// The log and these approved routes give the time in each "before" or "after" line that it has.
pub spec fn has_true_lines(db: State, statement: Statement, approval: Approval) -> Bool {
  overruns.is_true(db, approval.filing.routes, statement.findings.period.span(), statement.overrun)
}

// With no approval there's nothing to go by, and it has the warning about its routes instead.
pub fn has_overrun_changed(db: State, statement: Statement, approval_now: Approval?) -> Bool {
  claim result == (approval_now is some(now) and not has_true_lines(db, statement, now))

  approval = approval_now else return false
  days = statement.findings.period.span()
  not overruns.still_holds(db, approval.filing.routes, days, statement.overrun)
}

// `seen` is the digest of the request's Basis. The code needs a random number, which a transaction
// can't draw. So Issuing's `save` is the transaction.
export mutation issue(_: Staff, id: Text, seen: Seen<Text>) -> After<Issuing, ()> {
  After(Issuing { id, seen, code: check_code.make() })
}

data Issuing { id: Text, seen: Seen<Text>, code: Text }

Issuing is backend.Change {
  fn save(self, _: Staff, edit db: State, edit tx: Tx) {
    // What's issued has the digest that the officer sent, which covers its client's own closures.
    claim if succeeds {
      db.saved_statement(@id) is some(issued)
        and db.saved_site(issued.site_id) is some(listed)
        and db.statements.row(@id)?.owner is some(client_id)
        and @seen.value
          == Basis {
            findings: issued.findings,
            overrun: issued.overrun,
            has_unapproved_change: listed.filing != issued.approval.filing,
            own_closures: own_closures.find(
              old db,
              client_id,
              issued.approval.filing.routes,
              issued.overrun.around(issued.findings.period.span()),
            ),
          }.digest()
    }

    // It answers the waiting request, and changes nothing else in it. `State.rules` needs this.
    claim if succeeds {
      (old db).saved_request(@id) is some(asked)
        and db.saved_statement(@id) is some(issued)
        and asked.answer is :waiting
        and db.saved_request(@id) == Request { ..asked, answer: :issued(issued.number) }
        and issued.site_id == asked.site_id
        and issued.purpose == asked.purpose
    }

    // It adds one statement, by the site's approved routes, which leave none of its days without
    // one. `State.rules` needs this too.
    claim if succeeds {
      db.statements.differs_only_at(old db.statements, @id)
        and (old db).saved_request(@id) is some(asked)
        and db.saved_statement(@id) is some(issued)
        and (old db).saved_site(asked.site_id)?.approval == issued.approval
        and issued.findings == records.findings(old db, issued.approval, asked.period)
        and issued.overrun
          == overruns.find(old db, issued.approval.filing.routes, asked.period.span())
        and issued.approval.filing.first_day_without_route(issued.findings.period) is none
    }

    claim if succeeds {
      db.statements.row(@id)?.owner is some(client_id)
        and db.saved_statement(@id) is some(issued)
        and issued.client == ((old db).names.row(client_id) else "")
        and issued.officer == ((old db).names.row(tx.user_id) else "")
        and issued.issued_at == tx.now
    }

    caller = access.acting(tx)
    request = access.waiting_request(db, caller, :decide, @id)
    site = access.site(db, caller, request.row.site_id).row
    approval = site.approval else fail calls.invalid(
      "This site's approval has been withdrawn, so it can't get a statement."
    )
    requests.check_route_each_day(approval, request.row.period)
    basis = Basis(db, request.owner_id, site, approval, request.row.period)
    @seen.check_unchanged(
      basis.digest(),
      message: "The closures or the routes have changed since you saw them. Look again before you issue this.",
    )

    prove basis.own_closures == own_closures.find(
      old db,
      request.owner_id,
      approval.filing.routes,
      basis.overrun.around(basis.findings.period.span()),
    )
    number = db.statements.size() + 1
    statement = Statement {
      number,
      code: @code,
      client: account.name_of(db, request.owner_id),
      purpose: request.row.purpose,
      officer: account.name_of(db, tx.user_id),
      issued_at: tx.now,
      site_id: request.row.site_id,
      approval,
      findings: basis.findings,
      overrun: basis.overrun,
    }

    spec (made, owner_id) = (statement, request.owner_id)
    db.statements.insert(@id, Private(request.owner_id, statement))
    db.requests.put(@id, Private(request.owner_id, Request {
      ..request.row,
      answer: :issued(number),
    }))

    notices.add(edit tx, request.owner_id, :statement_issued, @id)
    prove identical(db.saved_statement(@id), some(made))
    prove identical(db.saved_site(made.site_id), some(site))
    prove db.statements.row(@id)?.owner == owner_id
  }
}
