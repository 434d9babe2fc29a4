// These tests break each rule in `State.rules` on purpose. The routes never do, so nothing else
// would notice if a rule were weakened or removed.

// Returns whether the rules let Ann make this edit, when she has this role.
fn is_allowed(role: Role, make_edit: fn(edit State)) -> Bool {
  before = sample_state()
  var after = copy before, tx = saved_state.fake_tx("ann", Moment.epoch(), role.rank)
  make_edit(edit after)
  saved_state.run_rules(before, after, edit tx)
  tx.broken_rule is none
}

fn needs_admin(make_edit: fn(edit State)) -> Bool {
  is_allowed(:admin, make_edit)
    and not is_allowed(:processor, make_edit)
    and not is_allowed(:owner, make_edit)
}

fn sample_state() -> State {
  var state = State {}
  state.categories.put("bread", :eligible)
  state
}

test "only administrators set the rules" {
  expect needs_admin(state => state.categories.put("wine", :eligible))
  expect needs_admin(state => state.categories.remove("bread"))
  expect needs_admin(state => state.policies.grocer.probation_months = 2)
}
