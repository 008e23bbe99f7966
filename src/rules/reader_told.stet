// Rules 2, 3 and 7, as a reader meets them: what the view of an entry has to say.
import ../mail/decoding
import ../plan/threads { Entry }
import ../views { EntryView, partly_read_notice, reconstruction_notice }

// Whether the reader is told all that the entry says.
pub spec fn shows(view: EntryView, entry: Entry) -> Bool {
  has_its_standing = match entry.standing {
    :kept => view.status is :kept and view.text is not none
    :set_aside(keeper) => view.status is :set_aside and view.contained_in == keeper
    :reconstructed(found) => view.status is :reconstructed
      and view.notice == reconstruction_notice
      and view.text == found.text
  }

  view.id == entry.id
    and has_its_standing
    and view.passage_changes == entry.passage_changes
    and view.differences.size == entry.differences.size
    and every at, shown in view.differences {
      shown.text == entry.differences[at].text
        and shown.exchange == entry.differences[at].exchange
        and shown.subject == entry.differences[at].subject
        and shown.quoted_in == entry.differences[at].quoted_in
    }
}

pub spec fn has_text_of(view: EntryView, decoded: decoding.Decoded) -> Bool {
  view.text == decoded.whole_text()
    and view.header == decoded.header
    and (view.asides else []) == decoded.asides
    and view.files == decoded.files.map(file => file.name)
    and (decoded.is_fully_read or view.notice == partly_read_notice)
}
