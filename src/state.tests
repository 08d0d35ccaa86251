// These tests break each rule in `State.rules` on purpose. The routes never do, so nothing else
// would notice if a rule were weakened or removed.

// Returns the name of the rule that `user_id` would break by this edit, or none if it's allowed.
fn broken_rule(before: State, user_id: Str, make_edit: fn(edit State)) -> Text? {
  role = if user_id == "admin" { admin_role } else { 0 }
  var after = copy before, tx = saved_state.fake_tx(user_id, Moment.epoch(), role)
  make_edit(edit after)
  saved_state.run_rules(before, after, edit tx)
  tx.broken_rule.map(rule => "{rule}")
}

test "only the admin gives out seats" {
  expect broken_rule(State {}, "admin", state => state.seats.put("ann", :architect)) is none
  expect broken_rule(State {}, "ann", state => state.seats.put("ann", :architect))
    == "only the admin gives out seats"
}
