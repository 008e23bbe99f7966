// The threads that are shown to a reader, and that are stored with a proposal.
import json { Json }
import ../mail/header { Header }

pub data Thread { subject: Text, entries: List<Entry> }

// There's one for each upload, which has its id, and one for each reconstructed message.
pub data Entry {
  id: Text,
  replies_to: Text?,
  standing: Standing,
  differences: List<Difference> = [],
  passage_changes: List<PassageChange> = [],

  // What its differences were compared with, if passages were left out or marked lines counted.
  compared_text: Text? = none,
}

pub type Standing = kept | set_aside(keeper: Text) | reconstructed(Reconstruction)

pub data Reconstruction { header: Header, text: Text, quoted_in: List<Text> }

// A quotation of an entry that isn't in its words. If it has only moved them among what the entry
// itself quotes, `exchange` shows where they now stand. It has a `subject` if it prints another.
pub data Difference {
  text: Text,
  quoted_in: List<Text>,
  matched_by: Basis,
  exchange: Text? = none,
  subject: Text? = none,
}

// A passage that quotations of an entry have and it lacks, or the other way round.
pub data PassageChange is Json { text: Text, change: Alteration, quoted_in: List<Text> }

pub type Alteration = added | removed

// A match by words alone may be wrong.
pub type Basis = headers | words
pub Basis is Json

pub fn Entry.is_upload(self) -> Bool { @standing is not :reconstructed(_) }

pub data Counts is Json {
  kept: Int = 0,
  set_aside: Int = 0,
  reconstructed: Int = 0,
  differences: Int = 0,
}

pub fn Counts.add(edit self, thread: Thread) {
  for entry in thread.entries {
    @differences += entry.differences.size
    match entry.standing {
      :kept => @kept += 1
      :set_aside(_) => @set_aside += 1
      :reconstructed(_) => @reconstructed += 1
    }
  }
}
