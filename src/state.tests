// These tests break each rule in `State.rules` on purpose. The mutations never do, so nothing else
// would notice if a rule were weakened or removed.

// Returns whether the rules let `user_id` make this edit. Only "eve" is an editor.
fn is_allowed(user_id: Str, make_edit: fn(edit State)) -> Bool {
  before = State {}
  role: Role = if user_id == "eve" { :editor } else { :author }
  var after = copy before, tx = saved_state.fake_tx(user_id, Moment.epoch(), role.rank())
  make_edit(edit after)
  saved_state.run_rules(before, after, edit tx)
  tx.broken_rule is none
}

test "only the editor can set someone else's name" {
  name = Private<UserName>.new("ann", "Ann")
  expect is_allowed(each("ann", "eve"), current => current.names.put("ann", name))
  expect not is_allowed("bo", current => current.names.put("ann", name))
}

test "only the editor says how much she can read" {
  expect is_allowed("eve", current => current.loads.put(9, Load { capacity: 100 }))
  expect not is_allowed("ann", current => current.loads.put(9, Load { capacity: 100 }))
}
