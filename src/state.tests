// These tests break each rule in `State.rules` on purpose. The mutations never do, so nothing else
// would notice if a rule were weakened or removed.
import ./office { march_terms }

// Returns whether the rules let `user_id` make this edit, starting from a State that has one
// pledge.
fn is_allowed(user_id: Str, role: Int = 0, make_edit: fn(edit State)) -> Bool {
  var before = State {}
  before.pledges.insert("p", Pledge { terms: march_terms("acme") })
  var after = copy before, tx = saved_state.fake_tx(user_id, Moment.epoch(), role)
  make_edit(edit after)
  saved_state.run_rules(before, after, edit tx)
  tx.broken_rule is none  // It's an Error, whose text() is the rule's message, or else its name.
}

test "only staff can set someone else's name" {
  expect is_allowed("ann", current => current.names.put("ann", "Ann"))
  expect not is_allowed("bo", current => current.names.put("ann", "Ann"))
  expect is_allowed("bo", Role.staff.rank(), current => current.names.put("ann", "Ann"))
}

test "only a manager sets a pledge's terms" {
  role = each(Role.sponsor, Role.staff, Role.manager)
  raised = Pledge { terms: march_terms("acme", cap: 2_000) }
  id = each("p", "another")
  expect is_allowed("acme", role.rank(), db => db.pledges.put(id, raised)) == (role is :manager)
  expect is_allowed("acme", role.rank(), db => db.pledges.remove("p")) == (role is :manager)
}
