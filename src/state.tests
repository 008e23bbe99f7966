// These tests break each rule in `State.rules` on purpose. The routes never do, so nothing else
// would notice if a rule were weakened or removed.

fn anns_batch() -> Batch {
  Batch { title: "Harbor", reporter: "ann", created_at: Moment.epoch() }
}

// Returns whether the rules let `user_id` make this edit to a State in which Ann has a batch.
fn is_allowed(user_id: Str, make_edit: fn(edit State)) -> Bool {
  var before = State {}
  before.batches.insert("harbor", anns_batch())
  var after = copy before, tx = saved_state.fake_tx(user_id, Moment.epoch())
  make_edit(edit after)
  saved_state.run_rules(before, after, edit tx)
  tx.broken_rule is none
}

test "a batch belongs to the member who began it" {
  expect is_allowed("ann", state => state.batches.insert("new", anns_batch()))
  expect not is_allowed("bo", state => state.batches.insert("new", anns_batch()))
}
