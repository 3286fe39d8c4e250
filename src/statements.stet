// Officers issue statements, and nobody changes them. Each has the same id as its request.
import calls { Seen }
import server/backend { After, Staff, Tx, User }
import server/private_rows { Private }
import ../share/findings { Findings, Overrun }
import ../share/oman_time { Minute }
import ./access
import ./account
import ./check_code
import ./notices
import ./overruns
import ./own_closures
import ./records
import ./requests { Basis }
import ./state { Request, State, Statement }
import ./warnings { Warning }

// What's printed. All of it was saved when the statement was issued.
pub data Document {
  number: Text,
  code: Text,
  client: Text,
  purpose: Text,
  officer: Text,
  issued_at: Minute,
  findings: Findings,
  overrun: Overrun,
}

// A statement, with what has happened since, which is shown beside it and not on it.
pub data StatementFile { document: Document, warnings: List<Warning> }

pub fn number_text(number: Int) -> Text { "S-{number.zero_pad(5)}" }

// Gives none unless the request has been answered with a statement.
export query for_request(user: User, db: State, id: Text) -> StatementFile? {
  // What's printed is what was saved, and the warnings beside it are about that statement.
  claim if succeeds and result is some(file) {
    db.saved_statement(id) is some(saved)
      and prints(file.document, saved)
      and db.saved_request(id) is some(asked)
      and warnings.are_due(
        db,
        saved,
        db.saved_site(asked.site_id)?.approval,
        :opened,
        file.warnings,
      )
  }

  // Nobody is shown an overrun that the records no longer give, unless they're warned.
  claim if succeeds and result is some(file) and file.warnings.is_empty() {
    db.saved_statement(id) is some(saved)
      and db.saved_request(id) is some(asked)
      and db.saved_site(asked.site_id)?.approval is some(approval)
      and warnings.records_give_its_overrun(db, saved, approval)
  }

  claim if succeeds {
    (result is not none) == access.may_read(user, db.statements.row(id))
  }

  caller = access.reading(user)
  request = access.request(db, caller, id).row
  statement = try access.statement(db, caller, id)
  approval_now = access.site(db, caller, request.site_id).row.approval
  StatementFile {
    document: Document(statement),
    warnings: warnings.find(db, statement, approval_now, :opened),
  }
}

spec fn prints(document: Document, saved: Statement) -> Bool {
  Document { number, code, client, purpose, officer, issued_at, findings, overrun } = document
  number == number_text(saved.number)
    and code == saved.code
    and client == saved.client
    and purpose == saved.purpose
    and officer == saved.officer
    and issued_at == oman_time.minute_of(saved.issued_at)
    and findings == saved.findings
    and overrun == saved.overrun
}

fn Document.new(statement: Statement) -> Document {
  Document {
    number: number_text(statement.number),
    code: statement.code,
    client: statement.client,
    purpose: statement.purpose,
    officer: statement.officer,
    issued_at: oman_time.minute_of(statement.issued_at),
    findings: statement.findings,
    overrun: statement.overrun,
  }
}

// `seen` is the digest of the request's Basis. The code needs a random number, which a transaction
// can't draw. So Issuing's `save` is the transaction.
export mutation issue(_: Staff, id: Text, seen: Seen<Text>) -> After<Issuing, ()> {
  After(Issuing { id, seen, code: check_code.make() })
}

data Issuing { id: Text, seen: Seen<Text>, code: Text }

Issuing is backend.Change {
  fn save(self, _: Staff, edit db: State, edit tx: Tx) {
    // What's issued has the digest that the officer sent, which covers its client's own closures.
    claim if succeeds {
      db.saved_statement(@id) is some(issued)
        and db.saved_site(issued.site_id) is some(listed)
        and db.statements.row(@id)?.owner is some(client_id)
        and @seen.value
          == Basis {
            findings: issued.findings,
            overrun: issued.overrun,
            has_unapproved_change: listed.filing != issued.approval.filing,
            own_closures: own_closures.find(
              old db,
              client_id,
              issued.approval.filing.routes,
              issued.overrun.around(issued.findings.period.span()),
            ),
          }.digest()
    }

    // It answers the waiting request, and changes nothing else in it. `State.rules` needs this.
    claim if succeeds {
      (old db).saved_request(@id) is some(asked)
        and db.saved_statement(@id) is some(issued)
        and asked.answer is :waiting
        and db.saved_request(@id) == Request { ..asked, answer: :issued(issued.number) }
        and issued.site_id == asked.site_id
        and issued.purpose == asked.purpose
    }

    // It adds one statement, by the site's approved routes, which leave none of its days without
    // one. `State.rules` needs this too.
    claim if succeeds {
      db.statements.differs_only_at(old db.statements, @id)
        and (old db).saved_request(@id) is some(asked)
        and db.saved_statement(@id) is some(issued)
        and (old db).saved_site(asked.site_id)?.approval == issued.approval
        and issued.findings == records.findings(old db, issued.approval, asked.period)
        and issued.overrun
          == overruns.find(old db, issued.approval.filing.routes, asked.period.span())
        and issued.approval.filing.first_day_without_route(issued.findings.period) is none
    }

    claim if succeeds {
      db.statements.row(@id)?.owner is some(client_id)
        and db.saved_statement(@id) is some(issued)
        and issued.client == ((old db).names.row(client_id) else "")
        and issued.officer == ((old db).names.row(tx.user_id) else "")
        and issued.issued_at == tx.now
    }

    caller = access.acting(tx)
    request = access.waiting_request(db, caller, :decide, @id)
    site = access.site(db, caller, request.row.site_id).row
    approval = site.approval else fail calls.invalid(
      "This site's approval has been withdrawn, so it can't get a statement."
    )
    requests.check_route_each_day(approval, request.row.period)
    basis = Basis(db, request.owner_id, site, approval, request.row.period)
    @seen.check_unchanged(
      basis.digest(),
      message: "The closures or the routes have changed since you saw them. Look again before you issue this.",
    )

    prove basis.own_closures == own_closures.find(
      old db,
      request.owner_id,
      approval.filing.routes,
      basis.overrun.around(basis.findings.period.span()),
    )
    number = db.statements.size() + 1
    statement = Statement {
      number,
      code: @code,
      client: account.name_of(db, request.owner_id),
      purpose: request.row.purpose,
      officer: account.name_of(db, tx.user_id),
      issued_at: tx.now,
      site_id: request.row.site_id,
      approval,
      findings: basis.findings,
      overrun: basis.overrun,
    }

    spec made = statement
    db.statements.insert(@id, Private(request.owner_id, statement))
    db.requests.put(@id, Private(request.owner_id, Request {
      ..request.row,
      answer: :issued(number),
    }))

    notices.add(edit tx, request.owner_id, :statement_issued, @id)
    prove identical(db.saved_statement(@id), some(made))
    prove identical(db.saved_site(made.site_id), some(site))
  }
}
