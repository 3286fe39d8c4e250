// The log of when each crossing was closed. Everyone who is signed in reads it, and officers keep
// it.
import calls { Edit, Seen }
import fields
import text_search
import zone { LocalTime }
import extra/data_table { Query, ServerPage }
import server/backend { Staff, Tx, User }
import ../share/oman_time
import ../share/spans { Span }
import ../share/wording { Note, Reason }
import ./account
import ./crossings
import ./records
import ./state { Closure, Entry, State }

// What an officer types about a closure.
pub data Report { closed: LocalTime, reopened: LocalTime, source: Note = "" }

pub type Standing = recorded | corrected | withdrawn

pub data LoggedClosure { key id: Text, crossing: Text, wadi: Text, span: Span, standing: Standing }

pub LoggedClosure is fields.Fields

pub data Version {
  span: Span,
  source: Text,
  is_withdrawn: Bool,
  reason: Text,
  officer: Text,
  at: Moment,
}

// `versions` has the oldest first, and ends with the one that counts.
pub data ClosureFile { logged: LoggedClosure, report: Report, versions: List<Version> }

// ## Reading

export query list(_user: User, db: State, query: Query) -> ServerPage<LoggedClosure> {
  words = query.search_words()
  var found = db.closures.all().map(row => logged(db, row.key(), row.value()))
  found.retain(it => words.all(word => text_search.contains("{it.crossing} {it.wadi}", word)))

  order = query.order("-closed")
  match order.field {
    "crossing" => found.sort_by(it => (text_search.fold(it.crossing), it.span.start))
    "reopened" => found.sort_by(it => it.span.end)
    "length" => found.sort_by(it => it.span.minutes())
    else => found.sort_by(it => it.span.start)
  }

  if order.is_descending { found.reverse() }
  query.page_of(found)
}

export query one(_user: User, db: State, id: Text) -> ClosureFile {
  saved = find(db, id)
  versions = (saved.earlier + [copy saved.current]).map(entry => Version {
    span: entry.span,
    source: entry.source,
    is_withdrawn: entry.is_withdrawn,
    reason: entry.reason,
    officer: account.name_of(db, entry.officer_id),
    at: entry.at,
  })

  ClosureFile { logged: logged(db, id, saved), report: Report(saved.current), versions }
}

fn find(db: State, id: Str) -> Closure {
  db.closures.get(id) else fail calls.not_found("That closure isn't in the log.")
}

fn logged(db: State, id: Str, saved: Closure) -> LoggedClosure {
  crossing = db.crossings.get(saved.crossing_id) else panic("no crossing is ever removed")
  standing: Standing = if saved.current.is_withdrawn {
    :withdrawn
  } else if saved.earlier.is_empty() {
    :recorded
  } else {
    :corrected
  }

  LoggedClosure {
    id,
    crossing: crossing.name,
    wadi: crossing.wadi,
    span: saved.current.span,
    standing,
  }
}

fn Report.new(entry: Entry) -> Report {
  Report {
    closed: oman_time.to_local(entry.span.start),
    reopened: oman_time.to_local(entry.span.end),
    source: entry.source,
  }
}

// ## Recording and correcting

// It's in force, with the times that were typed.
spec fn counts_as(saved: Closure, typed: Report) -> Bool {
  not saved.current.is_withdrawn
    and saved.current.span.start == oman_time.from_local(typed.closed)
    and saved.current.span.end == oman_time.from_local(typed.reopened)
}

export mutation record(
  _: Staff,
  edit db: State,
  edit tx: Tx,
  crossing_id: Text,
  report: Report,
) -> Text {
  claim if succeeds {
    db.closures.row(result) is some(saved)
      and saved.crossing_id == crossing_id
      and counts_as(saved, report)
  }

  _ = crossings.find(db, crossing_id)
  span = report.checked_span(tx.now)
  check_not_duplicate(db, crossing_id, span)
  id = tx.new_id()
  entry = Entry { span, source: report.source, officer_id: tx.user_id, at: tx.now }
  db.closures.insert(id, Closure { crossing_id, current: entry })
  id
}

export mutation correct(
  _: Staff,
  edit db: State,
  edit tx: Tx,
  id: Text,
  change: Edit<Report>,
  reason: Reason,
) -> Report {
  claim if succeeds {
    (old db).closures.row(id) is some(was)
      and db.closures.row(id) is some(corrected)
      and counts_as(corrected, change.over(Report(was.current)))
  }

  saved = find_in_force(db, id)
  report = change.over(Report(saved.current))
  span = report.checked_span(tx.now)
  if span != saved.current.span {
    check_not_duplicate(db, saved.crossing_id, span)
  } else if report.source == saved.current.source {
    fail calls.invalid("Nothing has been changed, so there's nothing to correct.")
  }

  entry = Entry { span, source: report.source, reason, officer_id: tx.user_id, at: tx.now }
  db.closures.put(id, saved.followed_by(entry))
  Report(entry)
}

// For a closure that never happened, or was put under the wrong crossing.
export mutation withdraw(
  _: Staff,
  edit db: State,
  edit tx: Tx,
  id: Text,
  seen: Seen<Report>,
  reason: Reason,
) {
  claim if succeeds { db.closures.row(id)?.current.is_withdrawn == true }

  saved = find_in_force(db, id)
  seen.check_unchanged(Report(saved.current))
  entry = Entry { ..saved.current, is_withdrawn: true, reason, officer_id: tx.user_id, at: tx.now }
  db.closures.put(id, saved.followed_by(entry))
}

fn find_in_force(db: State, id: Str) -> Closure {
  saved = find(db, id)
  if saved.current.is_withdrawn { fail calls.invalid("That closure has been withdrawn.") }
  saved
}

fn Report.checked_span(self, now: Moment) -> Span {
  (start, end) = (oman_time.from_local(@closed), oman_time.from_local(@reopened))
  if @closed.date < oman_time.first_day {
    fail calls.invalid("The records begin in 2000. Check the year.", field: "closed")
  }

  if end <= start {
    fail calls.invalid("A crossing has to reopen after it closed.", field: "reopened")
  }

  if end > oman_time.minute_of(now) {
    fail calls.invalid(
      "That time hasn't come yet. Record the closure once the crossing has reopened.",
      field: "reopened",
    )
  }

  Span { start, end }
}

// A duplicate wouldn't add any hours, but it would go on counting after its twin was corrected.
fn check_not_duplicate(db: State, crossing_id: Str, span: Span) {
  if records.closed_spans(db, crossing_id, span).has(span) {
    fail calls.invalid("That closure is already in the log, with the same times.")
  }
}
