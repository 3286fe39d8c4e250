// Who may see and do what. Clients' rows are private, so queries and mutations have to get them
// from these functions, and don't test the caller themselves.
import calls
import server/backend { Staff, Tx, User }
import server/private_rows { Private }
import server/store
import ./check_code
import ./roles
import ./state { Approval, Request, Site, State, Statement }

// Who is asking. Only this module can make one, so no code can ask as someone else.
pub check Caller { pub readonly id: Text, pub readonly is_officer: Bool }

pub fn reading(user: User) -> Caller {
  Caller { id: user.id, is_officer: roles.is_officer(user.role) }
}

pub fn reviewing(staff: Staff) -> Caller {
  Caller { id: staff.id, is_officer: roles.is_officer(staff.role) }
}

pub fn acting(tx: Tx) -> Caller {
  Caller { id: tx.user_id, is_officer: roles.is_officer(tx.role) }
}

// The row is there, and it's the user's own or they're an officer.
pub spec fn may_read<T>(user: User, stored: Private<T>?) -> Bool {
  stored is some(row) and (row.owner == user.id or user.role >= roles.Role.officer.rank())
}

// A private row that the caller may see.
pub data Opened<T> { id: Text, owner_id: Text, row: T }

pub fn open<T: Owned + Copy>(caller: Caller, id: Str, stored: Private<T>) -> Opened<T>? {
  claim (result is not none) == (caller.is_officer or caller.id == stored.owner)

  reader_id = if caller.is_officer { stored.owner } else { caller.id }
  row = try stored.read(private_rows.read_as(reader_id))
  Opened { id, owner_id: stored.owner, row }
}

spec fn may_see(caller: Caller, owner_id: Str) -> Bool {
  caller.is_officer or caller.id == owner_id
}

spec fn opened<T>(id: Text, stored: Private<T>?) -> Opened<T>? {
  Opened { id, owner_id: try stored?.owner, row: try state.contents(stored) }
}

// Ids sort by when they were made.
pub spec fn are_oldest_first<T>(found: [Opened<T>]) -> Bool {
  every j in 0..found.size {
    every i in 0..j { found[i].id < found[j].id }
  }
}

// `found` has each of the table's rows that's wanted, and nothing else.
spec fn lists<T: Owned + Copy, Indexes: store.Indexes<Text, Private<T>>>(
  found: [Opened<T>],
  table: store.Table<Text, Private<T>, store.InMemory, Indexes>,
  is_wanted: fn(Opened<T>) -> Bool,
) -> Bool {
  are_oldest_first(found)
    and every it in found {
      is_wanted(it) and identical(some(it), opened(it.id, table.row(it.id)))
    }
    and every id: Text {
      if opened(id, table.row(id)) is some(row) and is_wanted(row) {
        any it in found { it.id == id }
      }
    }
}

fn open_all<T: Owned + Copy>(caller: Caller, rows: [(Text, Private<T>)]) -> List<Opened<T>> {
  proved require every j in 0..rows.size {
    every i in 0..j { rows[i].0 < rows[j].0 }
  }

  claim are_oldest_first(result)
  claim every it in result {
    may_see(caller, it.owner_id)
      and any (id, stored) in rows { identical(some(it), opened(id, stored)) }
  }

  claim every (id, stored) in rows {
    if may_see(caller, stored.owner) {
      any it in result { it.id == id }
    }
  }

  rows.filter_map(((id, stored)) => open(caller, id, stored))
}

// ## Permissions

// A client changes what's theirs, and an officer decides on it.
pub type Action = change | decide

// Returns why the caller may not do this to a row that they can see, or none if they may. The pages
// are told this too, so they offer only what the server would allow.
pub fn refusal(caller: Caller, owner_id: Str, action: Action) -> Str? {
  claim if action is :change { (result is none) == (caller.id == owner_id) }
  claim if action is :decide {
    (result is none) == (caller.is_officer and caller.id != owner_id)
  }

  refusals(action, is_owner: caller.id == owner_id, is_officer: caller.is_officer)
}

table refusals(action: Action, is_owner: Bool, is_officer: Bool) -> Str? {
  :change | true  | _     => none
  :change | false | _     => "Only the client can do that."
  :decide | _     | false => "Only the flood unit's officers can do that."
  // This happens if a client is made an officer.
  :decide | true  | true  => "This site is yours, so another officer has to decide."
  :decide | false | true  => none
}

pub fn may(caller: Caller, owner_id: Str, action: Action) -> Bool {
  refusal(caller, owner_id, action) is none
}

fn permit(caller: Caller, owner_id: Str, action: Action) {
  if refusal(caller, owner_id, action) is some(reason) { fail calls.forbidden(reason) }
}

// ## Sites

// Someone else's site gets the same answer as one that doesn't exist.
pub fn site(db: State, caller: Caller, id: Str) -> Opened<Site> {
  if db.sites.get(id) is some(stored) and open(caller, id, stored) is some(found) { return found }
  fail calls.not_found("That site can't be found. It may have been removed.")
}

pub fn site_to(db: State, caller: Caller, action: Action, id: Str) -> Opened<Site> {
  found = site(db, caller, id)
  permit(caller, found.owner_id, action)
  found
}

// All that the caller may see, oldest first.
pub fn sites(db: State, caller: Caller) -> List<Opened<Site>> {
  claim lists(result, db.sites, it => may_see(caller, it.owner_id))

  if caller.is_officer { open_all(caller, db.sites.all().to_list()) } else { own_sites(db, caller) }
}

pub fn own_sites(db: State, caller: Caller) -> List<Opened<Site>> {
  claim lists(result, db.sites, it => it.owner_id == caller.id)

  open_all(caller, db.sites.all_with_key(it => it.owner, caller.id).to_list())
}

// ## Requests

pub fn request(db: State, caller: Caller, id: Str) -> Opened<Request> {
  if db.requests.get(id) is some(stored) and open(caller, id, stored) is some(found) {
    return found
  }

  fail calls.not_found("That request can't be found. It may have been cancelled.")
}

pub fn waiting_request(db: State, caller: Caller, action: Action, id: Str) -> Opened<Request> {
  found = request(db, caller, id)
  permit(caller, found.owner_id, action)
  if found.row.answer is not :waiting {
    fail calls.invalid("That request has already been answered.")
  }

  found
}

// All that the caller may see, oldest first.
pub fn requests(db: State, caller: Caller) -> List<Opened<Request>> {
  claim lists(result, db.requests, it => may_see(caller, it.owner_id))

  rows = if caller.is_officer {
    db.requests.all().to_list()
  } else {
    db.requests.all_with_key(it => it.owner, caller.id).to_list()
  }

  open_all(caller, rows)
}

pub fn requests_for(db: State, caller: Caller, site_id: Str) -> List<Opened<Request>> {
  claim lists(result, db.requests, it => may_see(caller, it.owner_id) and it.row.site_id == site_id)

  rows = db.requests.all_with_key(it => it.site, site_id).to_list()
  prove every id: Text {
    if db.requests.row(id) is some(stored) and db.saved_request(id)?.site_id == site_id {
      rows.has((id, stored))
    }
  }

  open_all(caller, rows)
}

// ## Statements

pub fn statement(db: State, caller: Caller, id: Str) -> Statement? {
  open(caller, id, try db.statements.get(id))?.row
}

// Returns the statement, and its site's approval as it is now. The code stands in for an account,
// since only the client and the officers are ever sent it.
pub fn statement_with_code(db: State, code: Str) -> (Statement, Approval?)? {
  claim if result is some((found, _)) {
    check_code.fingerprint(found.code) == check_code.fingerprint(code)
  }

  (_, stored) = try db.statements.find(it => it.code, check_code.fingerprint(code))
  reader = private_rows.read_as(stored.owner)
  found = try stored.read(reader)
  stored_site = db.sites.get(found.site_id) else panic("a site that has requests isn't removed")
  its_site = stored_site.read(reader) else panic("a statement and its site have the same client")
  (found, its_site.approval)
}
