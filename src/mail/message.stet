// An uploaded message, ready to be compared with others.
import ../rules/nothing_lost { covers }
import ./body { Body }
import ./decoding { File }
import ./header { Header }
import ./identity
import ./passages { Passages }
import ./relinking
import ./signs { read_both, Signs }
import ./stamps { Stamps }
import ./wording { appears_in_order, characters, Wording }

pub type Message {
  pub readonly header: Header,
  pub readonly id: Text?,
  pub readonly ancestors: List<Text>,
  pub readonly files: List<File>,
  pub readonly listed_files: Wording,  // A printed message only names its attachments.
  pub readonly asides: List<Wording>,
  pub readonly captions: Wording,  // Its body has these, but between brackets.
  pub readonly is_fully_read: Bool,
  pub readonly body: Body,
  pub readonly wording: Wording,          // The whole body, with all that it quotes or attaches.
  pub readonly passages: Set<Text>,       // Its body has these too, but `wording` leaves them out.
  pub readonly targets: Map<Text, Bool>,  // And so with its links.
  pub readonly linked_headings: Wording,  // A subject that's printed there keeps its links.
  pub readonly topic: Wording,
  pub readonly is_reply: Bool,
  pub readonly stamps: Set<Size>,  // Which of the declared ones were taken out of it.
}
  claim characters(@wording.spaced) == @body.compared_characters()
  claim every text: Text { @passages.has(text) == @body.has_passage(text) }
  claim every target: Text { @targets.has(target) == @body.has_link(target) }
  claim every target: Text { (@targets.get(target) == true) == @body.has_own_link(target) }

pub fn Message.new(
  upload: [u8],
  stamps: Stamps = Stamps(),
  passages: Passages = Passages(),
) -> Message {
  spec upload_says = decoding.decode(upload, stamps)
  claim result.body.characters() == decoding.characters_with(upload_says.text, upload_says.attached)
  claim result.header == upload_says.header and result.files == upload_says.files
  claim result.topic == identity.topic_of(upload_says.header.subject).0
  claim characters(result.listed_files.spaced) == characters(upload_says.header.attachments)
  claim characters(result.captions.spaced) == characters(upload_says.captions)
  claim result.is_fully_read == upload_says.is_fully_read
  claim result.asides.size == upload_says.asides.size
  claim every at, aside in result.asides {
    characters(aside.spaced) == characters(upload_says.asides[at])
  }

  decoded = decoding.decode(upload, stamps)
  body = Body(decoded.text, decoded.attached, passages, Set.of(decoded.targets))
  (topic, is_reply) = identity.topic_of(decoded.header.subject)
  Message {
    header: decoded.header,
    id: decoded.id,
    ancestors: decoded.ancestors,
    files: decoded.files,
    listed_files: Wording(decoded.header.attachments),
    asides: decoded.asides.map(aside => Wording(aside)),
    captions: Wording(decoded.captions),
    is_fully_read: decoded.is_fully_read,
    wording: body.wording(),
    passages: body.passages(),
    targets: body.targets(),
    linked_headings: body.linked_headings(),
    body,
    topic,
    is_reply,
    stamps: Set.of(decoded.stamps.filter_map(stamp => stamp.declared)),
  }
}

// Whether those words stand together anywhere in its body, in any voice or heading.
fn Message.has_phrase(self, words: Wording) -> Bool {
  @wording.contains(words) or @linked_headings.contains(words)
}

// Whether the voice has `other`'s body unbroken, though a sign in one may be a mark in the other.
pub fn Message.repeats_body_of(self, voice: Size, other: Message) -> Bool {
  claim if result {
    appears_in_order(other.body.compared_characters(), @body.characters())
  }

  claim if result {
    spec plain = @body.wording_from(voice, other.wording.spaced.size)
    spec found = Signs.of(plain, other.wording)
    spec signed = other.body.wording(found)
    plain.has_unbroken(other.wording)
      or @body.wording_from(voice, signed.spaced.size, found).has_unbroken(signed)
  }

  (quoted, wanted) = read_both(
    known => {
      own = if known.is_empty() { copy other.wording } else { other.body.wording(known) }
      (@body.wording_from(voice, own.spaced.size, known), own)
    },
    agree: (mine, theirs) => mine.contains(theirs),
  )

  if not quoted.contains(wanted) { return false }
  proof wording.contained_is_in_order(quoted.spaced, wanted.spaced, @body.characters())
  true
}

// Whether all of `other`'s text appears in this message, with its body unbroken in the given voice,
// and its passages and links anywhere, so long as that voice hasn't changed them.
pub fn Message.has_all_text(self, voice: Size, other: Message) -> Bool {
  claim if result { covers(self, other) }
  claim if result { @repeats_body_of(voice, other) }

  if not other.is_fully_read or not @passages.has_all(other.passages) { return false }
  if other.targets.any((target, is_own) => is_own and not @targets.has(target)) { return false }
  if not other.targets.is_empty() {
    changed =
      @body.compare_in_full(voice, other.body, 0, (quoted, own) => relinking.between(own, quoted))
    if not changed.is_empty() { return false }
  }

  if not @repeats_body_of(voice, other) { return false }
  (@topic.contains(other.topic) or @has_phrase(other.topic))
    and (@listed_files.contains(other.listed_files) or @has_phrase(other.listed_files))
    and other.files.all(file => @files.has(file))
    and other.asides.all(
      aside => @asides.any(own => own.contains(aside))
        or @captions.contains(aside)
        or @has_phrase(aside)
    )
}
