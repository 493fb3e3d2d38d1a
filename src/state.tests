// These tests break each rule in rules.stet on purpose. The mutations never do, so nothing else
// would notice if a rule were weakened or removed.

const keeper = "kim"

fn sample_state() -> State {
  var sample = State { has_starter_list: true }
  sample.kinds.insert("picker", Kind { wording: Wording { name: "Date picker" } })
  sample.abilities.insert("ranges", Ability { wording: Wording { name: "Ranges" }, kind_id: none })
  sample
}

fn is_allowed(user_id: Str, make_edit: fn(edit State)) -> Bool {
  before = sample_state()
  role = if user_id == keeper { Role.keeper } else { Role.student }
  var after = copy before, tx = saved_state.fake_tx(user_id, Moment.epoch(), role.rank())
  make_edit(edit after)
  saved_state.run_rules(before, after, edit tx)
  tx.broken_rule is none
}

test "only a keeper can set someone else's name" {
  expect is_allowed(each("ann", keeper), db => db.names.put("ann", "Ann"))
  expect not is_allowed("bo", db => db.names.put("ann", "Ann"))
}

test "only a keeper changes the common list" {
  tabs = Kind { wording: Wording { name: "Tabs" } }
  expect is_allowed(keeper, db => db.kinds.put("tabs", tabs))
  expect not is_allowed(each("ann", ""), db => db.kinds.put(each("tabs", "picker"), tabs))
  expect not is_allowed("ann", db => db.abilities.remove("ranges"))
  expect not is_allowed("ann", db => { db.has_starter_list = false })
}
