// These tests break each rule in `State.rules` on purpose. The routes never do, so nothing else
// would notice if a rule were weakened or removed.

// Ann has a TV.
fn starting_state() -> State {
  var state = State {}, household = Household.new()
  household.add_device("tv", "TV")
  state.households.put("ann", Private("ann", household))
  state
}

// Returns whether the rules let `user_id` make this edit.
fn is_allowed(user_id: Str, make_edit: fn(edit State)) -> Bool {
  before = starting_state()
  var after = copy before, tx = saved_state.fake_tx(user_id, Moment.epoch())
  make_edit(edit after)
  saved_state.run_rules(before, after, edit tx)
  tx.broken_rule is none
}

test "only its subscriber can change a household" {
  expect is_allowed("ann", state => state.households.remove("ann"))
  expect not is_allowed("bo", state => state.households.remove("ann"))
}

test "a household belongs to its subscriber" {
  expect is_allowed("bo", state => state.households.put("bo", Private("bo", Household.new())))
  expect not is_allowed("bo", state => state.households.put("bo", Private("ann", Household.new())))
}

test "a removed member's household is deleted, and nobody else's is" {
  var state = starting_state(), tx = saved_state.fake_tx("ann", Moment.epoch())
  state.households.put("bo", Private("bo", Household.new()))
  state.remove_member(edit tx, "ann")
  expect state.households.all().keys() == ["bo"]
}
