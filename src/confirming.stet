// Whoever has been handed a statement can confirm it by its check code, with no account.
import calls
import server/backend { User }
import ../share/cut_off { Tally }
import ../share/findings { Overrun }
import ../share/oman_time { Minute }
import ../share/period { Period }
import ./access
import ./check_code
import ./open_tabs { PageVersion }
import ./state { State, Statement }
import ./statements
import ./warnings { Warning }

// Enough to compare with the paper. It leaves out the routes and the purpose.
pub data Confirmation {
  number: Text,
  client: Text,
  site: Text,
  place: Text,
  period: Period,
  tally: Tally,
  overrun: Overrun,
  issued_at: Minute,
  warnings: List<Warning>,
  page_version: PageVersion = PageVersion {},
}

spec fn confirms(db: State, sent: Confirmation, saved: Statement) -> Bool {
  // A new field won't compile until it's listed here.
  Confirmation {
    number,
    client,
    site,
    place,
    period,
    tally,
    overrun,
    issued_at,
    warnings: sent_warnings,
    page_version: _,
  } = sent

  approval_now = db.saved_site(saved.site_id)?.approval
  number == statements.number_text(saved.number)
    and client == saved.client
    and site == saved.findings.site
    and place == saved.findings.place
    and period == saved.findings.period
    and tally == saved.findings.tally
    and overrun == saved.overrun
    and issued_at == oman_time.minute_of(saved.issued_at)
    and warnings.are_due(db, saved, approval_now, :checked, sent_warnings)
}

// Nobody is shown an overrun that the records no longer give, unless they're warned.
spec fn has_right_overrun_or_warns(db: State, sent: Confirmation, saved: Statement) -> Bool {
  not sent.warnings.is_empty()
    or (db.saved_site(saved.site_id)?.approval is some(approval)
      and warnings.records_give_its_overrun(db, saved, approval))
}

export query by_code(_user: User?, db: State, code: Text) -> Confirmation by anyone {
  // All that's sent is about one statement, which has this code.
  claim if succeeds {
    any id: Text {
      db.saved_statement(id) is some(saved)
        and check_code.fingerprint(saved.code) == check_code.fingerprint(code)
        and confirms(db, result, saved)
        and has_right_overrun_or_warns(db, result, saved)
    }
  }

  (statement, approval_now) = access.statement_with_code(db, code) else fail calls.invalid(
    "No statement has that code. Check that it's typed as it's printed.",
    field: "code",
  )
  found = statement.findings
  Confirmation {
    number: statements.number_text(statement.number),
    client: statement.client,
    site: found.site,
    place: found.place,
    period: found.period,
    tally: found.tally,
    overrun: statement.overrun,
    issued_at: oman_time.minute_of(statement.issued_at),
    warnings: warnings.find(db, statement, approval_now, :checked),
  }
}
