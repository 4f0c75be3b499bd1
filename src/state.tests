// These tests break each rule in `State.rules` on purpose. The routes never do, so nothing else
// would notice if a rule were weakened or removed.

// Returns whether the rules let `user_id` make this edit, starting from a State with one site.
fn is_allowed(user_id: Str, make_edit: fn(edit State)) -> Bool {
  var before = State {}
  add_site(edit before, "elm")
  var after = copy before, tx = saved_state.fake_tx(user_id, Moment.epoch())
  make_edit(edit after)
  saved_state.run_rules(before, after, edit tx)
  tx.broken_rule is none
}

fn add_site(edit state: State, id: Str) { state.sites.put(id, Private(id, Site { name: "Site" })) }

test "a site is never removed" {
  expect is_allowed("ann", state => add_site(edit state, "oak"))
  expect not is_allowed("ann", state => state.sites.remove("elm"))
}
