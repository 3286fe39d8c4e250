// Proves that a client sees only what's theirs: whatever sites, requests and statements other
// people have, each query gives the client the same reply, or the same refusal. Nothing calls this
// code. Add a function here for each new query. It says nothing of how long a reply takes, or of a
// panic.
import time
import extra/data_table { Query }
import server/backend { Now, User }
import server/private_rows { Private }
import ./access { Opened }
import ./account
import ./closures
import ./crossings
import ./hours { Range }
import ./request_lists { ListedRequest }
import ./requests
import ./roles { Role }
import ./site_lists
import ./sites
import ./state { State, Statement }
import ./statements
import ./warnings

// The user is a client, and the states differ only in private rows that aren't theirs.
spec fn differ_in_secret(user: User, a: State, b: State) -> Bool {
  // A new table won't compile until it's listed here.
  State { names, crossings, closures, sites, requests, statements } = a
  user.role < Role.officer.rank()
    and identical(names, b.names)
    and identical(crossings, b.crossings)
    and identical(closures, b.closures)
    and every id: Text { is_same_or_secret(user, sites.row(id), b.sites.row(id)) }
    and every id: Text {
      is_same_or_secret(user, requests.row(id), b.requests.row(id))
    }
    and every id: Text {
      is_same_or_secret(user, statements.row(id), b.statements.row(id))
    }
}

// Someone else's row may have anything in it, or not be there at all.
spec fn is_same_or_secret<T>(user: User, a: Private<T>?, b: Private<T>?) -> Bool {
  identical(a, b) or (a?.owner != user.id and b?.owner != user.id)
}

type Outcome<T, E> = replied(T) | refused(E)

fn outcome<T, E>(query: fn() -> T fails E) -> Outcome<T, E> {
  :replied(query() catch refusal { return :refused(refusal) })
}

fn answers_alike<T, E>(a: State, b: State, query: fn(State) -> T fails E) -> ProofOnly<Bool>
    fails nothing {
  (from_a, from_b) = (outcome(() => query(a)), outcome(() => query(b)))
  proof_only(identical(from_a, from_b))
}

proof fn same_rows_same_list<T>(a: [Opened<T>], b: [Opened<T>]) {
  require access.are_oldest_first(a) and access.are_oldest_first(b)
  require every row in a {
    any other in b { identical(row, other) }
  }

  require every row in b {
    any other in a { identical(row, other) }
  }

  claim identical(a, b)
}

proof fn statements_agree(user: User, caller: access.Caller, a: State, b: State) {
  require differ_in_secret(user, a, b) and caller.id == user.id and not caller.is_officer
  claim every id: Text {
    identical(access.statement(a, caller, id), access.statement(b, caller, id))
  }

  claim every issued: Statement {
    warnings.corrected_minutes(a, issued) == warnings.corrected_minutes(b, issued)
  }

  claim every row: ListedRequest {
    if request_lists.with_warnings(a, caller, row) returns in_a
        and request_lists.with_warnings(b, caller, row) returns in_b {
      identical(in_a, in_b)
    }
  }
}

// ## Sites

pub fn one_site(user: User, a: State, b: State, id: Text) -> ProofOnly<Bool> {
  proved require differ_in_secret(user, a, b)
  claim result

  caller = access.reading(user)
  (in_a, in_b) = (access.requests_for(a, caller, id), access.requests_for(b, caller, id))
  proof same_rows_same_list(in_a, in_b)
  answers_alike(a, b, db => sites.one(user, db, id))
}

pub fn all_sites(user: User, a: State, b: State) -> ProofOnly<Bool> {
  proved require differ_in_secret(user, a, b)
  claim result

  caller = access.reading(user)
  (in_a, in_b) = (access.sites(a, caller), access.sites(b, caller))
  proof same_rows_same_list(in_a, in_b)
  answers_alike(a, b, db => site_lists.all(user, db))
}

pub fn waiting_sites(user: User, a: State, b: State) -> ProofOnly<Bool> {
  proved require differ_in_secret(user, a, b)
  claim result

  caller = access.reading(user)
  (in_a, in_b) = (access.sites(a, caller), access.sites(b, caller))
  proof same_rows_same_list(in_a, in_b)
  answers_alike(a, b, db => site_lists.waiting(user, db))
}

pub fn own_sites(user: User, a: State, b: State, now: Now) -> ProofOnly<Bool> {
  proved require differ_in_secret(user, a, b)
  claim result

  caller = access.reading(user)
  (in_a, in_b) = (access.own_sites(a, caller), access.own_sites(b, caller))
  proof same_rows_same_list(in_a, in_b)
  answers_alike(a, b, db => site_lists.mine(user, db, now))
}

pub fn site_hours(
  user: User,
  a: State,
  b: State,
  now: Now,
  id: Text,
  range: Range,
) -> ProofOnly<Bool> {
  proved require differ_in_secret(user, a, b)
  claim result

  answers_alike(a, b, db => hours.of_site(user, db, now, id, range))
}

pub fn hours_between(
  user: User,
  a: State,
  b: State,
  id: Text,
  first: time.Date?,
  last: time.Date?,
) -> ProofOnly<Bool> {
  proved require differ_in_secret(user, a, b)
  claim result

  answers_alike(a, b, db => hours.between(user, db, id, first, last))
}

// ## Requests and statements

pub fn one_request(user: User, a: State, b: State, id: Text) -> ProofOnly<Bool> {
  proved require differ_in_secret(user, a, b)
  claim result

  answers_alike(a, b, db => requests.one(user, db, id))
}

pub fn one_statement(user: User, a: State, b: State, id: Text) -> ProofOnly<Bool> {
  proved require differ_in_secret(user, a, b)
  claim result

  answers_alike(a, b, db => statements.for_request(user, db, id))
}

pub fn all_requests(user: User, a: State, b: State, query: Query) -> ProofOnly<Bool> {
  proved require differ_in_secret(user, a, b)
  claim result

  caller = access.reading(user)
  (in_a, in_b) = (access.requests(a, caller), access.requests(b, caller))
  proof same_rows_same_list(in_a, in_b)
  proof statements_agree(user, caller, a, b)
  answers_alike(a, b, db => request_lists.all(user, db, query))
}

pub fn site_requests(user: User, a: State, b: State, id: Text) -> ProofOnly<Bool> {
  proved require differ_in_secret(user, a, b)
  claim result

  caller = access.reading(user)
  (in_a, in_b) = (access.requests_for(a, caller, id), access.requests_for(b, caller, id))
  proof same_rows_same_list(in_a, in_b)
  proof statements_agree(user, caller, a, b)
  answers_alike(a, b, db => request_lists.of_site(user, db, id))
}

pub fn waiting_requests(user: User, a: State, b: State) -> ProofOnly<Bool> {
  proved require differ_in_secret(user, a, b)
  claim result

  caller = access.reading(user)
  (in_a, in_b) = (access.requests(a, caller), access.requests(b, caller))
  proof same_rows_same_list(in_a, in_b)
  answers_alike(a, b, db => request_lists.waiting(user, db))
}

// ## What everyone reads

pub fn all_crossings(user: User, a: State, b: State) -> ProofOnly<Bool> {
  proved require differ_in_secret(user, a, b)
  claim result

  answers_alike(a, b, db => crossings.list(user, db))
}

pub fn all_closures(user: User, a: State, b: State, query: Query) -> ProofOnly<Bool> {
  proved require differ_in_secret(user, a, b)
  claim result

  answers_alike(a, b, db => closures.list(user, db, query))
}

pub fn one_closure(user: User, a: State, b: State, id: Text) -> ProofOnly<Bool> {
  proved require differ_in_secret(user, a, b)
  claim result

  answers_alike(a, b, db => closures.one(user, db, id))
}

pub fn own_name(user: User, a: State, b: State) -> ProofOnly<Bool> {
  proved require differ_in_secret(user, a, b)
  claim result

  answers_alike(a, b, db => account.my_name(user, db))
}
