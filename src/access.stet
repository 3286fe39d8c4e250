// Who may see and do what. Clients' rows are private, so queries and mutations have to get them
// from these functions, and don't test the caller themselves.
import calls
import server/backend { Tx, User }
import server/private_rows { Private }
import ./check_code
import ./roles
import ./state { Approval, Request, Site, State, Statement }

// Who is asking. Only this module can make one, so no code can ask as someone else.
pub check Caller { pub readonly id: Text, pub readonly is_officer: Bool }

pub fn reading(user: User) -> Caller {
  Caller { id: user.id, is_officer: roles.is_officer(user.role) }
}

pub fn acting(tx: Tx) -> Caller {
  Caller { id: tx.user_id, is_officer: roles.is_officer(tx.role) }
}

// A private row that the caller may see.
pub data Opened<T> { id: Text, owner_id: Text, row: T }

pub fn open<T: Owned + Copy>(caller: Caller, id: Str, stored: Private<T>) -> Opened<T>? {
  claim (result is not none) == (caller.is_officer or caller.id == stored.owner)

  reader_id = if caller.is_officer { stored.owner } else { caller.id }
  row = try stored.read(private_rows.read_as(reader_id))
  Opened { id, owner_id: stored.owner, row }
}

fn open_all<T: Owned + Copy>(caller: Caller, rows: [(Text, Private<T>)]) -> List<Opened<T>> {
  rows.filter_map(((id, stored)) => open(caller, id, stored))
}

// ## Permissions

// A client changes what's theirs, and an officer decides on it.
pub type Action = change | decide

// Returns why the caller may not do this to a row that they can see, or none if they may. The pages
// are told this too, so they offer only what the server would allow.
pub fn refusal(caller: Caller, owner_id: Str, action: Action) -> Str? {
  claim if action is :change { (result is none) == (caller.id == owner_id) }
  claim if action is :decide {
    (result is none) == (caller.is_officer and caller.id != owner_id)
  }

  refusals(action, is_owner: caller.id == owner_id, is_officer: caller.is_officer)
}

table refusals(action: Action, is_owner: Bool, is_officer: Bool) -> Str? {
  :change | true  | _     => none
  :change | false | _     => "Only the client can do that."
  :decide | _     | false => "Only the flood unit's officers can do that."
  // This happens if a client is made an officer.
  :decide | true  | true  => "This site is yours, so another officer has to decide."
  :decide | false | true  => none
}

pub fn may(caller: Caller, owner_id: Str, action: Action) -> Bool {
  refusal(caller, owner_id, action) is none
}

fn permit(caller: Caller, owner_id: Str, action: Action) {
  if refusal(caller, owner_id, action) is some(reason) { fail calls.forbidden(reason) }
}

// ## Sites

// Someone else's site gets the same answer as one that doesn't exist.
pub fn site(db: State, caller: Caller, id: Str) -> Opened<Site> {
  if db.sites.get(id) is some(stored) and open(caller, id, stored) is some(found) { return found }
  fail calls.not_found("That site can't be found. It may have been removed.")
}

pub fn site_to(db: State, caller: Caller, action: Action, id: Str) -> Opened<Site> {
  found = site(db, caller, id)
  permit(caller, found.owner_id, action)
  found
}

// All that the caller may see, oldest first.
pub fn sites(db: State, caller: Caller) -> List<Opened<Site>> {
  if caller.is_officer { open_all(caller, db.sites.all().to_list()) } else { own_sites(db, caller) }
}

pub fn own_sites(db: State, caller: Caller) -> List<Opened<Site>> {
  open_all(caller, db.sites.all_with_key(it => it.owner, caller.id).to_list())
}

// ## Requests

pub fn request(db: State, caller: Caller, id: Str) -> Opened<Request> {
  if db.requests.get(id) is some(stored) and open(caller, id, stored) is some(found) {
    return found
  }

  fail calls.not_found("That request can't be found. It may have been cancelled.")
}

pub fn waiting_request(db: State, caller: Caller, action: Action, id: Str) -> Opened<Request> {
  found = request(db, caller, id)
  permit(caller, found.owner_id, action)
  if found.row.answer is not :waiting {
    fail calls.invalid("That request has already been answered.")
  }

  found
}

// All that the caller may see, oldest first.
pub fn requests(db: State, caller: Caller) -> List<Opened<Request>> {
  rows = if caller.is_officer {
    db.requests.all().to_list()
  } else {
    db.requests.all_with_key(it => it.owner, caller.id).to_list()
  }

  open_all(caller, rows)
}

pub fn requests_for(db: State, caller: Caller, site_id: Str) -> List<Opened<Request>> {
  open_all(caller, db.requests.all_with_key(it => it.site, site_id).to_list())
}

// ## Statements

pub fn statement(db: State, caller: Caller, id: Str) -> Statement? {
  open(caller, id, try db.statements.get(id))?.row
}

// Returns the statement, and its site's approval as it is now. The code stands in for an account,
// since only the client and the officers are ever sent it.
pub fn statement_with_code(db: State, code: Str) -> (Statement, Approval?)? {
  claim if result is some((found, _)) {
    check_code.fingerprint(found.code) == check_code.fingerprint(code)
  }

  (_, stored) = try db.statements.find(it => it.code, check_code.fingerprint(code))
  reader = private_rows.read_as(stored.owner)
  found = try stored.read(reader)
  stored_site = db.sites.get(found.site_id) else panic("a site that has requests isn't removed")
  (found, stored_site.read(reader)?.approval)
}
