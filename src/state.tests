// These tests break each rule in `State.rules` on purpose. The mutations never do, so nothing else
// would notice if a rule were weakened or removed.

const ford = Crossing { name: "Ford", wadi: "Wadi Sahtan", wilayat: "Rustaq" }

fn sample_state() -> State {
  var sample = State {}
  sample.crossings.insert("ford", ford)
  sample
}

// Returns the rule that `user_id` would break by making this edit, or "" if there's none. Salim and
// Huda are officers, and everyone else is a client.
fn broken_by(user_id: Str, make_edit: fn(edit State)) -> Text {
  role = if user_id is "salim" | "huda" { Role.officer } else { Role.client }
  before = sample_state()
  var after = copy before, tx = saved_state.fake_tx(user_id, Moment.epoch(), role.rank())
  make_edit(edit after)
  saved_state.run_rules(before, after, edit tx)
  if tx.broken_rule is some(rule) { "{rule.text()}" } else { "" }
}

test "only an officer can set someone else's name" {
  expect broken_by(each("ann", "salim"), db => db.names.put("ann", "Ann")) == ""
  expect broken_by("bo", db => db.names.put("ann", "Ann")).contains("someone else's name")
}

test "only an officer can change a crossing, and none is removed" {
  (id, renamed) = (each("ford", "new"), Crossing { ..ford, name: "Old ford" })
  expect broken_by("salim", db => db.crossings.put(id, renamed)) == ""
  expect broken_by("ann", db => db.crossings.put(id, renamed)).contains("change a crossing")
  expect broken_by("salim", db => db.crossings.remove("ford")).contains("change a crossing")
}
