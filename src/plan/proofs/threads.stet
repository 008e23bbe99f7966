// The terms and lemmas that carry the claims of `rebuild` from the findings to the threads.
part of threads

spec fn Findings.keeps_well(self) -> Bool {
  @ids.size == @messages.size and @keepers.size == @ids.size and every at, keeper in @keepers {
    if keeper is some(place) {
      place.message < @ids.size
        and @keepers[place.message] is none
        and @messages[place.message].covers(@messages[at])
    }
  }
}

spec fn Findings.thread_of(self, upload: Int) -> Text? {
  @thread_ids.get(try @sources.of_upload.get(upload))
}

spec fn Findings.is_upload_entry(self, at: Int, placed: Placed) -> Bool {
  @ids.get(at) == placed.entry.id
    and @thread_of(at) == placed.thread
    and match placed.entry.standing {
      :kept => true
      :set_aside(keeper) => @keepers.get(at) is some(some(place))
        and @ids.get(place.message) == keeper
        and @thread_of(place.message) == placed.thread
      :reconstructed(_) => false
    }
}

spec fn placed_for(id: Text, placed: [Placed]) -> Int {
  placed.count(each => stands_for(each.entry, id))
}

spec fn is_in_thread(placed: Placed, threads: Map<Text, Thread>) -> Bool {
  threads.get(placed.thread) is some(thread) and thread.entries.has(placed.entry)
}

spec fn come_from(threads: Map<Text, Thread>, placed: [Placed]) -> Bool {
  every id, thread in threads {
    every entry in thread.entries {
      any each in placed { each.thread == id and each.entry == entry }
    }
  }
}

spec fn are_kept_for(placed: [Placed], ids: [Text], messages: [Message]) -> Bool {
  every each in placed {
    if each.entry.standing is :set_aside(keeper) {
      is_covered(each.entry.id, keeper, ids, messages) and any kept in placed {
        kept.thread == each.thread and kept.entry.id == keeper and kept.entry.standing is :kept
      }
    }
  }
}

proof fn counts_match(id: Text, uploads: [Placed], others: [Placed], ids: [Text]) {
  require uploads.size == ids.size
  require every at, each in uploads { stands_for(each.entry, ids[at]) }
  require every each in others { each.entry.standing is :reconstructed(_) }
  claim placed_for(id, uploads + others) == ids.count_of(id)

  prove placed_for(id, others) == 0
  prove placed_for(id, uploads) == ids.count_of(id)
}

proof fn keepers_are_placed(findings: Findings, uploads: [Placed], placed: [Placed]) {
  require findings.keeps_well(), uploads.size == findings.ids.size, uploads.is_prefix_of(placed)
  require every at, each in uploads { findings.is_upload_entry(at, each) }
  require every at in uploads.size..placed.size { placed[at].entry.standing is :reconstructed(_) }
  claim are_kept_for(placed, findings.ids, findings.messages)

  prove every at in 0..uploads.size {
    if findings.keepers[at] is some(place) { placed[place.message].entry.standing is :kept }
  }
}
