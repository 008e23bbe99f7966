// How threads are shown, both in a proposal and in the reading list.
import error
import json { Json }
import server/http
import ./mail/body { Body }
import ./mail/decoding
import ./mail/header { Header }
import ./mail/redline { Original }
import ./mail/wording { Change, Wording }
import ./paging { Wanted }
import ./plan/threads { Basis, Counts, Difference, Entry, PassageChange, Thread }
import ./rules/reader_told { has_text_of, shows }
import ./state { State }

pub data ThreadSummary is Json { id: Text, subject: Text, counts: Counts }

pub fn summary(id: Str, thread: Thread) -> ThreadSummary {
  var counts = Counts {}
  counts.add(thread)
  ThreadSummary { id, subject: thread.subject, counts }
}

pub type Status = kept | set_aside | reconstructed
pub type DifferenceKind = shortened | reworded | rearranged | retitled

pub data DifferenceView {
  kind: DifferenceKind? = none,
  text: Text,
  changes: List<Change>? = none,
  exchange: Text? = none,
  subject: Text? = none,
  quoted_in: List<Text>,
  matched_by: Basis,
}

pub data EntryView is Json {
  id: Text,
  status: Status,
  notice: Text? = none,
  replies_to: Text?,
  header: Header,
  files: List<Text> = [],
  stamps: List<Text> = [],
  text: Text?,
  asides: List<Text>? = none,
  contained_in: Text? = none,
  quoted_in: List<Text>? = none,
  differences: List<DifferenceView> = [],
  passage_changes: List<PassageChange> = [],
}

pub const reconstruction_notice =
  "Reconstructed from quotations. No upload was found to be this message."

pub const partly_read_notice = "The upload may say more than is shown here."

pub fn entry_view(state: State, entry: Entry) -> EntryView {
  claim shows(result, entry)

  // What's shown as kept is the upload itself, with all of its text.
  claim if result.status is :kept {
    state.uploads.row(entry.id) is some(upload)
      and has_text_of(result, decoding.decode(upload.bytes, state.proposed_stamps(upload.batch)))
  }

  // Rule 8: kept or set aside, an upload is shown with each stamp that's taken out of it.
  claim if result.status is not :reconstructed {
    state.uploads.row(entry.id) is some(upload)
      and result.stamps
        == decoding.decode(upload.bytes, state.proposed_stamps(upload.batch)).stamps
          .map(stamp => stamp.text)
  }

  (id, replies_to) = (entry.id, entry.replies_to)
  if entry.standing is :reconstructed(found) {
    return EntryView {
      id,
      status: :reconstructed,
      notice: reconstruction_notice,
      replies_to,
      header: found.header,
      text: found.text,
      quoted_in: found.quoted_in,
      differences: difference_views(entry.compared_text else found.text, entry.differences),
      passage_changes: entry.passage_changes,
    }
  }

  upload = state.uploads.get(id) else panic("no upload is ever removed")
  decoded = decoding.decode(upload.bytes, state.proposed_stamps(upload.batch))
  contained_in = if entry.standing is :set_aside(keeper) { some(keeper) } else { none }

  // A message that's set aside is still shown beside any quotation that differs from it.
  is_shown = contained_in is none or not entry.differences.is_empty()
  EntryView {
    id,
    status: if contained_in is none { :kept } else { :set_aside },
    notice: if decoded.is_fully_read { none } else { partly_read_notice },
    replies_to,
    header: decoded.header,
    files: decoded.files.map(file => file.name),
    stamps: decoded.stamps.map(stamp => stamp.text),
    text: if is_shown { decoded.whole_text() } else { none },
    asides: if is_shown and not decoded.asides.is_empty() { decoded.asides } else { none },
    contained_in,
    differences: if entry.differences.is_empty() {
      []
    } else if entry.compared_text is some(compared) {
      difference_views(compared, entry.differences)
    } else {
      difference_views(Body(decoded.text).own_text(0), entry.differences)
    },
    passage_changes: entry.passage_changes,
  }
}

// Each comparison reads the whole original, so if a long one has very many differences, the later
// ones are shown without one.
const max_compared_bytes = 32 << 20

fn difference_views(text: Str, differences: [Difference]) -> List<DifferenceView> {
  var shown = differences.map(difference => DifferenceView {
    text: difference.text,
    exchange: difference.exchange,
    subject: difference.subject,
    quoted_in: difference.quoted_in,
    matched_by: difference.matched_by,
  })

  (written, own) = (Wording(text), Original(text))
  for at, edit view in shown {
    if at * written.spaced.size > max_compared_bytes { break }
    is_about_text = view.exchange is none and view.subject is none
    (before, after) = own.beside(view.text, must_differ: is_about_text)
    (original, quoted) = (before.wording(), after.wording())
    view.kind = if view.exchange is not none {
      :rearranged
    } else if view.subject is not none and quoted == original {
      :retitled
    } else if quoted != original and original.shortens_to(quoted) {
      :shortened
    } else {
      :reworded
    }

    view.changes = wording.changes(before, after).map(change => change.abridged())
  }

  shown
}

// For the routes that show a thread, whose messages may take megabytes each. Writing the
// `changes` of millions of links takes more than the usual time.
pub const large_reply = http.Options { memory: 2 << 30, cpu: 10s, time_limit: 2m }

pub data ThreadView { id: Text, subject: Text, items: List<EntryView>, next: Text? }
pub ThreadView is Json { writes_null = true }

// A page ends early once it has this much text.
const page_bytes = 4 << 20

// The cursor is an entry's id, and not its position, which a new batch could change.
pub fn thread_view(state: State, id: Str, thread: Thread, wanted: Wanted) -> ThreadView {
  // Following `next` from the first page skips no entry.
  spec first = if wanted.from.is_empty() {
    some(0)
  } else {
    thread.entries.find_where(entry => entry.id == wanted.from)
  }

  claim succeeds == (first is not none)
  claim if succeeds and first is some(start) {
    (start == thread.entries.size or result.items.size > 0)
      and start + result.items.size <= thread.entries.size
      and result.next == thread.entries.get(start + result.items.size)?.id
      and every at, item in result.items { shows(item, thread.entries[start + at]) }
  }

  start = if wanted.from.is_empty() {
    0
  } else {
    thread.entries.find_where(entry => entry.id == wanted.from)
      else fail error.bad_request("the thread has no such entry", code: "bad_cursor")
  }

  var items = List<EntryView>(), bytes = 0
  for done, entry in thread.entries[start..].first_items(wanted.limit) {
    invariant items.size == done and (done > 0 or bytes == 0)

    if bytes >= page_bytes { break }
    view = entry_view(state, entry)
    bytes += (view.text?.size else 0)
      + view.stamps.sum(stamp => stamp.size)
      + view.passage_changes.sum(change => change.text.size)
      + view.differences.sum(difference => difference.text.size + (difference.subject?.size else 0))
    items.push(view)
  }

  ThreadView {
    id,
    subject: thread.subject,
    next: thread.entries.get(start + items.size)?.id,
    items,
  }
}
