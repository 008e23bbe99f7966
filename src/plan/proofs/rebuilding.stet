// The terms and lemmas that carry the claims of `rebuild` from the findings to the threads.
part of rebuilding

spec fn Findings.keeps_well(self) -> Bool {
  @ids.size == @messages.size and @keepers.size == @ids.size and every at, keeper in @keepers {
    if keeper is some(place) {
      place.message < @ids.size
        and @keepers[place.message] is none
        and covers(@messages[place.message], @messages[at])
    }
  }
}

spec fn Findings.thread_of(self, upload: Int) -> Text? {
  @thread_ids.get(try @sources.of_upload.get(upload))
}

spec fn Findings.is_upload_entry(self, at: Int, placed: Placed) -> Bool {
  @ids.get(at) == placed.entry.id
    and @thread_of(at) == placed.thread
    and match placed.entry.standing {
      :kept => true
      :set_aside(keeper) => @keepers.get(at) is some(some(place))
        and @ids.get(place.message) == keeper
        and @thread_of(place.message) == placed.thread
      :reconstructed(_) => false
    }
}

spec fn placed_for(id: Text, placed: [Placed]) -> Int {
  placed.count(each => stands_for(each.entry, id))
}

spec fn is_in_thread(placed: Placed, threads: Map<Text, Thread>) -> Bool {
  threads.get(placed.thread) is some(thread) and thread.entries.has(placed.entry)
}

spec fn come_from(threads: Map<Text, Thread>, placed: [Placed]) -> Bool {
  every id, thread in threads {
    every entry in thread.entries {
      any each in placed { each.thread == id and each.entry == entry }
    }
  }
}

spec fn are_kept_for(placed: [Placed], ids: [Text], messages: [Message]) -> Bool {
  every each in placed {
    if each.entry.standing is :set_aside(keeper) {
      is_covered(each.entry.id, keeper, ids, messages) and any kept in placed {
        kept.thread == each.thread and kept.entry.id == keeper and kept.entry.standing is :kept
      }
    }
  }
}

proof fn counts_match(id: Text, uploads: [Placed], others: [Placed], ids: [Text]) {
  require uploads.size == ids.size
  require every at, each in uploads { stands_for(each.entry, ids[at]) }
  require every each in others { each.entry.standing is :reconstructed(_) }
  claim placed_for(id, uploads + others) == ids.count_of(id)
}

spec fn is_listed(quotation: Quotation, listed: [List<Quotation>]) -> Bool {
  listed.get(quotation.source) is some(group) and group.has(quotation)
}

spec fn is_shown(
  quotation: Quotation,
  differing: [List<Difference>],
  found: Sources,
  ids: [Text],
  messages: [Message],
) -> Bool {
  differing.get(quotation.source) is some(shown)
    and ids.get(quotation.place.message) is some(quoter)
    and show_quotation(shown, quotation, quoter, found, messages)
}

spec fn Findings.lists_every_quotation(self) -> Bool {
  @sources.are_uploaded()
    and @sources.of_upload.size == @ids.size
    and every quotation in @sources.quotations {
      is_listed(quotation, @quotations)
        and quotation.place.message < @ids.size
        and @sources.all.get(quotation.source) is some(source)
        and (is_faithful(quotation, source, @messages)
          or is_shown(quotation, @differences, @sources, @ids, @messages))
    }
}

spec fn Findings.has_its_differences(self, upload: Int, entry: Entry) -> Bool {
  if @sources.of_upload.get(upload) is some(at)
      and @sources.all.get(at) is some(source)
      and source.place.message == upload
      and source.place.voice == 0 {
    @differences.get(at) == entry.differences and @shows_passages_of(at, entry.passage_changes)
  }
}

spec fn Findings.shows_passages_of(self, at: Int, shown: [PassageChange]) -> Bool {
  @sources.all.get(at) is some(source)
    and @quotations.get(at) is some(group)
    and every quotation in group { show_passages(shown, quotation, source, @ids, @messages) }
}

spec fn Findings.is_reconstruction(self, at: Int, entry: Entry) -> Bool {
  entry.standing is :reconstructed(rebuilt)
    and @differences.get(at) == entry.differences
    and @shows_passages_of(at, entry.passage_changes)
    and @sources.all.get(at) is some(source)
    and characters(rebuilt.text) == source.place.own_written(@messages)
    and rebuilt.header.subject.bytes == source.titled.printed_subject(@messages)
    and @quotations.get(at) is some(group)
    and every quotation in group { names_quoter(rebuilt.quoted_in, quotation, @ids) }
}

spec fn Findings.is_placed(self, quotation: Quotation, placed: [Placed]) -> Bool {
  any each in placed {
    accounts_for(each.entry, quotation, @sources, @ids, @messages)
  }
}
