// These tests break each rule in `State.rules` on purpose. The routes never do, so nothing else
// would notice if a rule were weakened or removed.

fn anns_batch() -> Batch {
  Batch { title: "Harbor", reporter: "ann", created_at: Moment.epoch() }
}

fn note(text: Str) -> Upload { Upload { batch: "harbor", name: "", bytes: copy text.bytes } }

// Returns whether the rules let `user_id` make this edit to a State in which Ann has a batch.
fn is_allowed(user_id: Str, make_edit: fn(edit State)) -> Bool {
  var before = State {}
  before.batches.insert("harbor", anns_batch())
  before.uploads.insert("first", note("Hello"))
  var after = copy before, tx = saved_state.fake_tx(user_id, Moment.epoch())
  make_edit(edit after)
  saved_state.run_rules(before, after, edit tx)
  tx.broken_rule is none
}

test "a batch belongs to the member who began it" {
  expect is_allowed("ann", state => state.batches.insert("new", anns_batch()))
  expect not is_allowed("bo", state => state.batches.insert("new", anns_batch()))
}

test "no upload is changed or removed, and nor is its batch" {
  expect not is_allowed("ann", state => state.uploads.remove("first"))
  expect not is_allowed("ann", state => state.uploads.put("first", note("Goodbye")))
  expect not is_allowed("ann", state => state.batches.remove("harbor"))
}

test "only its reporter adds to a batch" {
  expect is_allowed("ann", state => state.uploads.insert("second", note("More")))
  expect not is_allowed("bo", state => state.uploads.insert("second", note("More")))
}
