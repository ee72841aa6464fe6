// These tests break each rule on purpose. The mutations never do, so nothing else would notice if a
// rule were weakened or removed.

fn sample_state() -> State {
  var sample = State {}
  for id in ["ada", "bayo", "steward"] { sample.names.insert(id, "Someone") }
  sample.machines.insert("lathe", Machine { name: "Lathe", watts: 1_500 })
  sample
}

// Returns whether the rules let this user make the edit. Only "steward" has that rank.
fn is_allowed(user_id: Str, make_edit: fn(edit State)) -> Bool {
  role: Role = if user_id == "steward" { :steward } else { :member }
  before = sample_state()
  var after = copy before, tx = saved_state.fake_tx(user_id, Moment.epoch(), role.rank())
  make_edit(edit after)
  saved_state.run_rules(before, after, edit tx)
  tx.broken_rule is none
}

test "only a steward can set someone else's name" {
  expect is_allowed(each("ada", "steward"), db => db.names.put("ada", "Ada"))
  expect not is_allowed("bayo", db => db.names.put("ada", "Ada"))
}

test "only a steward lists machines, and none is deleted" {
  drill = Machine { name: "Drill", watts: 500 }
  id = each("lathe", "drill")
  expect is_allowed("steward", db => db.machines.put(id, drill))
  expect not is_allowed("ada", db => db.machines.put(id, drill))
  expect not is_allowed("steward", db => db.machines.remove("lathe"))
}
