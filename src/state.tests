// These tests break each rule in `State.rules` on purpose. The routes never do, so nothing else
// would notice if a rule were weakened or removed.

// Returns the name of the rule that stops this edit, or "" if it's allowed.
fn broken_rule(before: State, user_id: Str, make_edit: fn(edit State)) -> Text {
  rank = if user_id == "admin" { access.admin_rank } else { 0 }
  var after = copy before, tx = saved_state.fake_tx(user_id, Moment.epoch(), rank)
  make_edit(edit after)
  saved_state.run_rules(before, after, edit tx)
  if tx.broken_rule is some(rule) { "{rule.reason}" } else { "" }
}

test "only an admin gives out roles" {
  expect broken_rule(State {}, "admin", state => state.roles.put("ann", [:reviewer])) == ""
  expect broken_rule(State {}, "ann", state => state.roles.put("ann", [:reviewer]))
    .contains("only an admin")
}
