// Releases an office's mail in batches, and compares the reading list with what really happened.
import json
import random
import server/scenarios
import ../main { with_server }
import ../plan/office { appears_in_order, Draft, Letter, passage, words_of }
import ../views { ThreadView }
import ./newsroom { accept, begin_batch, hire, propose, read_threads, upload }

// Rules 1 to 3. `uploaded` gives the number of the letter that each upload is a copy of.
fn expect_whole_story(threads: [ThreadView], letters: [Letter], uploaded: Map<Text, Int>) {
  entries = threads.flat_map(thread => thread.items)
  released = Set.of(uploaded.values())
  quoted = uploaded.values().flat_map(number => letters[number].chain)
  expect threads.size == Set.of(released.map(at => letters[at].chain.last()?.0 else at)).size

  // Each upload has one entry, and each other letter that left a trace has a labeled one.
  expect entries.map(entry => entry.id).filter(id => uploaded.has(id)).sorted()
    == uploaded.keys().sorted()
  missing = Set.of(quoted.map(((number, _)) => number)).difference(released)
  expect entries.size == uploaded.size + missing.size
  for entry in entries {
    expect (entry.status is :reconstructed) == not uploaded.has(entry.id)
    expect (entry.notice == views.reconstruction_notice) == not uploaded.has(entry.id)
  }

  for thread in threads {
    for entry in thread.items {
      number = uploaded.get(entry.id) else continue
      stand_in = thread.items.first_where(each => each.id == (entry.contained_in else entry.id))
      expect stand_in?.status == :kept
        and appears_in_order(letters[number].body, stand_in?.text else "")
    }
  }

  // Nothing is kept that needn't be.
  kept = entries.filter(entry => entry.status is :kept).map(entry => uploaded[entry.id])
  expect kept.sorted() == released.keys().filter(number => not quoted.has((number, 500))).sorted()

  // Each version that wasn't itself uploaded is shown once, with its letter and its quoters.
  var shown = List<(Text, List<Text>)>()
  for entry in entries {
    own_text = uploaded.get(entry.id).map(number => passage(number, 500)) else entry.text else ""
    if entry.status is :reconstructed { shown.push((words_of(own_text).join(" "), [])) }
    for difference in entry.differences {
      expect words_of(difference.text)[0] == words_of(own_text)[0]
      shown.push((words_of(difference.text).join(" "), difference.quoted_in.sorted()))
    }
  }

  versions = Set.of(quoted.filter(((number, amount)) => amount != 500 or missing.has(number)))
  expect shown.map(((text, _)) => text).sorted()
    == versions.map(((number, amount)) => passage(number, amount)).sorted()
  for (number, amount) in versions {
    quoters = uploaded.keys().filter(id => letters[uploaded[id]].chain.has((number, amount)))
    text = passage(number, amount)
    expect shown.has((text, quoters.sorted()))
      or entries.any(
        entry => words_of(entry.text else "").join(" ") == text
          and quoters.all(id => (entry.quoted_in else []).has(id))
      )
  }
}

// Releases up to three copies of each letter, shuffled among four batches.
fn release_in_batches(drafts: [Draft], seed: u64) {
  letters = office.write_letters(drafts)
  var rng = random.new(seed), dumps = List.filled(4, List<Int>())
  for number, draft in drafts {
    if not draft.is_released { continue }
    for _ in 0..rng.between(1, 3) { dumps[rng.below(4)].push(number) }
  }

  for edit dump in dumps { rng.shuffle(edit dump) }
  ed = hire("ed", :editor)
  var uploaded = Map<Text, Int>(), listed = Map<Text, ThreadView>()
  for dump in dumps.filter(each => not each.is_empty()) {
    batch = begin_batch(ed)
    added = upload(ed, batch, dump.map(number => letters[number].text))
    for at, number in dump { uploaded[added.text_at("ids.{at}")] = number }
    proposal = propose(ed, batch)
    expect read_threads(ed, "/reading-list") == listed

    // Rule 5: just the threads in `replaces` go, and just the proposal's come.
    for id in json.decode<List<Text>>(proposal.json_at("replaces")) {
      expect listed.swap_remove(id) is not none
    }

    for id, thread in read_threads(ed, "{batch}/proposal/threads") {
      expect not listed.has(id)
      listed[id] = thread
    }

    expect accept(ed, batch, proposal).status() == 200
    expect read_threads(ed, "/reading-list") == listed
    expect_whole_story(listed.values(), letters, uploaded)
  }
}

test "after each batch, the reading list tells the whole story" (drafts: List<Draft>, seed: u64)
    with scenarios {
  set_time_limit(5m)
  with_server(() => release_in_batches(drafts.first_items(office.most_letters), seed))
}

test "a full office's reading list tells the whole story" (seed: u64) with scenarios {
  set_time_limit(5m)
  with_server(() => release_in_batches(office.full_office(seed), seed))
}
