// These tests break each rule in `State.rules` on purpose. The mutations never do, so nothing else
// would notice if a rule were weakened or removed.
import ./patterns { plaid }

// Returns whether the rules let `user_id` make this edit, starting from a State with one pattern.
fn is_allowed(user_id: Str, role: Int = 0, make_edit: fn(edit State)) -> Bool {
  var before = State {}
  before.patterns.insert("plaid", PatternRow { pattern: plaid() })
  var after = copy before, tx = saved_state.fake_tx(user_id, Moment.epoch(), role)
  make_edit(edit after)
  saved_state.run_rules(before, after, edit tx)
  tx.broken_rule is none  // It's an Error, whose text() is the rule's message, or else its name.
}

test "only staff can set someone else's name" {
  expect is_allowed("ann", current => current.names.put("ann", "Ann"))
  expect not is_allowed("bo", current => current.names.put("ann", "Ann"))
  expect is_allowed("bo", Role.coordinator.rank(), current => current.names.put("ann", "Ann"))
}

test "once there are patterns, only staff can add or retire one" {
  (added, retired) =
    (PatternRow { pattern: plaid() }, PatternRow { pattern: plaid(), is_retired: true })
  expect is_allowed("bo", Role.coordinator.rank(), current => current.patterns.put("more", added))
  expect is_allowed(
    "bo",
    Role.coordinator.rank(),
    current => current.patterns.put("plaid", retired),
  )
  expect not is_allowed(each("bo", ""), current => current.patterns.put("more", added))
  expect not is_allowed(each("bo", ""), current => current.patterns.put("plaid", retired))
}

test "a pattern is never redrawn or removed" {
  redrawn = PatternRow { pattern: plaid(repeat: 9) }
  expect not is_allowed("bo", Role.admin.rank(), current => current.patterns.put("plaid", redrawn))
  expect not is_allowed("bo", Role.admin.rank(), current => current.patterns.remove("plaid"))
}
