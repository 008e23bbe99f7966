// Rule 1: a message is set aside only if all its text appears in one that's kept.
import ../mail/message { Message }
import ../mail/wording { appears_in_order, Wording }
import ../plan/threads { Entry, Thread }

// Whether whatever is set aside names a kept entry of the thread, whose upload has all its text.
pub spec fn loses_nothing(thread: Thread, ids: [Text], messages: [Message]) -> Bool {
  every entry in thread.entries {
    if entry.standing is :set_aside(keeper) {
      is_covered(entry.id, keeper, ids, messages)
        and any kept in thread.entries { kept.id == keeper and kept.standing is :kept }
    }
  }
}

pub spec fn is_covered(id: Text, keeper: Text, ids: [Text], messages: [Message]) -> Bool {
  ids.size == messages.size and any at in 0..ids.size {
    ids[at] == id
      and any kept in 0..ids.size { ids[kept] == keeper and covers(messages[kept], messages[at]) }
  }
}

// What it means for a reader of `keeper` to miss nothing that `other` says.
pub spec fn covers(keeper: Message, other: Message) -> Bool {
  opaque
  other.is_fully_read
    and appears_in_order(other.body.compared_characters(), keeper.body.characters())
    and every text: Text {
      if other.body.has_passage(text) { keeper.body.has_passage(text) }
    }
    and every target: Text {
      if other.body.has_own_link(target) { keeper.body.has_link(target) }
    }
    and mentions(keeper, other.topic, keeper.topic)
    and mentions(keeper, other.listed_files, keeper.listed_files)
    and every aside in other.asides {
      mentions(keeper, aside, keeper.captions)
        or any own in keeper.asides { own.has_unbroken(aside) }
    }
    and every file in other.files {
      any own in keeper.files { own.name == file.name and own.digest == file.digest }
    }
}

spec fn mentions(keeper: Message, words: Wording, field: Wording) -> Bool {
  field.has_unbroken(words)
    or keeper.wording.has_unbroken(words)
    or keeper.linked_headings.has_unbroken(words)
}

// How many entries in these threads are shown as the upload that has this id.
pub spec fn entries_for(id: Text, threads: Map<Text, Thread>) -> Int {
  threads.values().sum(thread => thread.entries.count(entry => stands_for(entry, id)))
}

pub spec fn stands_for(entry: Entry, id: Text) -> Bool {
  entry.id == id and entry.standing is not :reconstructed(_)
}
