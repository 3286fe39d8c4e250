// What the server saves, and the rules that every change has to follow. Rows are held in memory,
// and each change is synced to a log on disk before the reply is sent.
import unicode
import server/members
import server/saved_state
import server/store
import ../share/wording { Name }
import ./roles { Role }

pub type UserName = Name

// A place where a road runs through a wadi.
pub data Crossing { name: Name, wadi: Name, wilayat: Name }

pub data CrossingIndexes { name: store.Index<Text> }

pub CrossingIndexes is store.Indexes<Text, Crossing> {
  fn add_keys(edit self, _id: Text, crossing: Crossing) {
    @name.add_unique(unicode.name_key(crossing.name))
  }
}

pub type State {
  // By user id. Show these to others, and not email addresses.
  pub names: store.Table<Text, UserName> = store.Table(),
  pub crossings: store.Table<Text, Crossing, store.InMemory, CrossingIndexes> = store.Table(),
}

pub State is store.Tables

pub const database = saved_state.Database<State>.new()

// Users sign in with an email address that they've shown is theirs. Their session is in a cookie.
pub const store_options: saved_state.Options = saved_state.Options {
  members: members.Options {
    token_transport: :cookie,
    names: :confirmed_emails,
    top_role: Role.admin.rank(),  // so that an admin who leaves can be removed by another
  },
}

pub State is saved_state.Stored {
  keeps_members = true
  keeps_jobs = true
  staff_role = Role.officer.rank()  // The lowest rank for an export that takes `Staff`.

  // This runs after every change, whichever mutation, job or sign-up made it. If a rule is broken,
  // nothing is saved. Each `proved require` also shows that no mutation can break its rule.
  fn rules(before: State, after: State, edit tx: saved_state.Tx) {
    // A new table won't compile until it's listed here.
    State { names, crossings } = after
    is_officer = roles.is_officer(tx.role)

    only_own_name = names.all_changes(before.names, (member_id, _, _) => member_id == tx.user_id)
    tx.guard_rule("only an officer can set someone else's name", only_own_name or is_officer)

    kept_crossings = tx.keeps_rule(
      "only an officer can change a crossing, and none is removed",
      crossings.all_changes(before.crossings, (_, _, saved) => is_officer and saved is not none),
    )
    proved require kept_crossings
  }
}
