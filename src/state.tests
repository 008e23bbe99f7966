// These tests break each rule in `State.rules` on purpose. The routes never do, so nothing else
// would notice if a rule were weakened or removed.

fn anns_batch() -> Batch {
  Batch { title: "Harbor", reporter: "ann", created_at: Moment.epoch() }
}

fn note(text: Str) -> Upload { Upload { batch: "harbor", name: "", bytes: copy text.bytes } }

// Returns whether the rules let `user_id` make this edit to a State in which Ann has a batch.
fn is_allowed(user_id: Str, make_edit: fn(edit State)) -> Bool {
  var before = State {}
  before.batches.insert("harbor", anns_batch())
  before.uploads.insert("first", note("Hello"))
  var after = copy before, tx = saved_state.fake_tx(user_id, Moment.epoch())
  make_edit(edit after)
  saved_state.run_rules(before, after, edit tx)
  tx.broken_rule is none
}

test "a batch belongs to the member who began it" {
  expect is_allowed("ann", state => state.batches.insert("new", anns_batch()))
  expect not is_allowed("bo", state => state.batches.insert("new", anns_batch()))
}

test "no upload is changed or removed, and nor is its batch" {
  expect not is_allowed("ann", state => state.uploads.remove("first"))
  expect not is_allowed("ann", state => state.uploads.put("first", note("Goodbye")))
  expect not is_allowed("ann", state => state.batches.remove("harbor"))
}

test "only its reporter adds to a batch" {
  expect is_allowed("ann", state => state.uploads.insert("second", note("More")))
  expect not is_allowed("bo", state => state.uploads.insert("second", note("More")))
}

const harbor_proposal = Proposal {
  id: "p",
  edition: 0,
  message_count: 1,
  counts: Counts {},
  replaces: [],
  gaps_filled: [],
}

fn no_thread() -> Frozen<Thread> { Frozen.of(Thread { subject: "", entries: [] }) }

fn proposed() -> State {
  var state = State {}
  state.batches.insert("harbor", Batch { ..anns_batch(), message_count: 1 })
  state.proposals.insert("harbor", harbor_proposal)
  state.threads.insert(("harbor", "first"), no_thread())
  state
}

fn accept(edit state: State, thread: Str = "first", upload_count: Size = 1) {
  acceptance = Acceptance {
    editor: "ann",
    accepted_at: Moment.epoch(),
    edition: 1,
    message_count: 1,
  }

  state.acceptances.insert("harbor", acceptance)
  state.reading_list.insert(thread, Listing { batch: "harbor", upload_count })
}

// Returns the name of a rule that Ann would break by this edit, if she had that role.
fn broken_rule(before: State, role: Role, make_edit: fn(edit State)) -> Text {
  var after = copy before, tx = saved_state.fake_tx("ann", Moment.epoch(), role.rank)
  make_edit(edit after)
  saved_state.run_rules(before, after, edit tx)
  if tx.broken_rule is some(failure) { "{failure.text()}" } else { "" }
}

test "only an editor accepts, and only a current proposal" {
  var state = proposed()
  expect broken_rule(state, :editor, after => accept(edit after)) == ""
  expect broken_rule(state, :reporter, after => accept(edit after)).contains("only an editor")
  state.proposals.put("harbor", Proposal { ..harbor_proposal, message_count: 0 })
  expect broken_rule(state, :editor, after => accept(edit after)).contains("current proposal")
}

test "the reading list gets just the accepted proposal's threads, and all of its uploads" {
  listing = Listing { batch: "harbor", upload_count: 0 }
  expect broken_rule(proposed(), :editor, after => after.reading_list.insert("first", listing))
    .contains("only by a proposal")
  expect broken_rule(proposed(), :editor, after => accept(edit after, "other"))
    .contains("only by a proposal")
  expect broken_rule(proposed(), :editor, after => accept(edit after, upload_count: 0))
    .contains("as many uploads")
}

test "what's been accepted stays as it is" {
  var state = proposed()
  accept(edit state)
  expect broken_rule(state, :admin, after => after.acceptances.remove("harbor")).contains("final")
  expect broken_rule(state, :admin, after => after.reading_list.remove("first"))
    .contains("only by a proposal")
  expect broken_rule(state, :admin, after => after.proposals.remove("harbor"))
    .contains("never change")
  expect broken_rule(state, :admin, after => after.threads.remove(("harbor", "first")))
    .contains("never change")
  expect broken_rule(state, :admin, after => after.uploads.insert("late", note("More")))
    .contains("never change")
}

test "an acceptance removes just the threads that its proposal replaces, and adds all of its own" {
  var state = proposed()
  state.proposals.put("harbor", Proposal { ..harbor_proposal, replaces: ["stale"] })
  for id in ["stale", "other"] {
    state.reading_list.insert(id, Listing { batch: "earlier", upload_count: 0 })
  }

  (removed, is_right) = each(
    ("stale", true),
    ("", false),
    ("other", false),
    ("stale other", false),
    ("stale first", false),
  )
  broken = broken_rule(state, :editor, after => {
    accept(edit after)
    for id in removed.words() { after.reading_list.remove(id) }
  })

  expect if is_right { broken == "" } else { broken.contains("all that its proposal said") }
}

test "an acceptance doesn't write over a thread that its proposal doesn't replace" {
  var state = proposed()
  state.reading_list.insert("first", Listing { batch: "earlier", upload_count: 0 })
  broken = broken_rule(state, :editor, after => {
    after.reading_list.remove("first")
    accept(edit after)
  })

  expect broken.contains("all that its proposal said")
}

fn declare(edit state: State, revision: Size = 1) {
  boilerplate = Boilerplate { owner_line: true }
  state.declarations.put("harbor", Declaration { boilerplate, revision })
}

test "only its reporter or an editor sets a batch's boilerplate" {
  var state = proposed()
  expect broken_rule(state, :reporter, after => declare(edit after)) == ""
  state.batches.put("harbor", Batch { ..anns_batch(), reporter: "bo" })
  expect broken_rule(state, :reporter, after => declare(edit after)).contains("only its reporter")
  expect broken_rule(state, :editor, after => declare(edit after)) == ""
}

test "boilerplate doesn't change under a proposal, or once it's accepted" {
  var state = proposed()
  expect broken_rule(state, :editor, after => declare(edit after, 0)).contains("new revision")
  declare(edit state)
  expect broken_rule(state, :editor, after => after.declarations.remove("harbor"))
    .contains("new revision")
  expect broken_rule(state, :editor, after => accept(edit after)).contains("current proposal")
  accept(edit state)
  expect broken_rule(state, :admin, after => declare(edit after, 2)).contains("never change")
}
