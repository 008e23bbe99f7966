// An uploaded message, ready to be compared with others.
import ../rules/nothing_lost { covers }
import ./body { Body, Outline }
import ./decoding { File }
import ./header { Header }
import ./identity
import ./passages { Passages }
import ./relinking { Relinking }
import ./signs { Signs }
import ./stamps { Stamps }
import ./voices { Voice }
import ./wording { appears_in_order, characters, Wording }

pub type Message {
  pub readonly header: Header,
  pub readonly id: Text?,
  pub readonly ancestors: List<Text>,
  pub readonly files: List<File>,
  pub readonly listed_files: Wording,  // A printed message only names its attachments.
  pub readonly asides: List<Wording>,
  pub readonly captions: Wording,  // Its body has these, but between brackets.
  pub readonly is_fully_read: Bool,
  pub readonly body: Body,
  pub readonly wording: Wording,          // The whole body, with all that it quotes or attaches.
  pub readonly passages: Set<Text>,       // Its body has these too, but `wording` leaves them out.
  pub readonly targets: Map<Text, Bool>,  // And so with its links.
  pub readonly linked_headings: Wording,  // A subject that's printed there keeps its links.
  pub readonly topic: Wording,
  pub readonly is_reply: Bool,
  pub readonly stamps: Set<Size>,  // Which of the declared ones were taken out of it.
}
  claim characters(@wording.spaced) == @body.compared_characters()
  claim every text: Text { @passages.has(text) == @body.has_passage(text) }
  claim every target: Text { @targets.has(target) == @body.has_link(target) }
  claim every target: Text { (@targets.get(target) == true) == @body.has_own_link(target) }

pub fn Message.new(
  upload: [u8],
  stamps: Stamps = Stamps(),
  passages: Passages = Passages(),
) -> Message {
  spec upload_says = decoding.decode(upload, stamps)
  claim result.body.characters() == decoding.characters_with(upload_says.text, upload_says.attached)
  claim result.header == upload_says.header and result.files == upload_says.files
  claim result.topic == identity.topic_of(upload_says.header.subject).0
  claim characters(result.listed_files.spaced) == characters(upload_says.header.attachments)
  claim characters(result.captions.spaced) == characters(upload_says.captions)
  claim result.is_fully_read == upload_says.is_fully_read
  claim result.asides.size == upload_says.asides.size
  claim every at, aside in result.asides {
    characters(aside.spaced) == characters(upload_says.asides[at])
  }

  decoded = decoding.decode(upload, stamps)
  body = Body(decoded.text, decoded.attached, passages, Set.of(decoded.targets))
  (topic, is_reply) = identity.topic_of(decoded.header.subject)
  Message {
    header: decoded.header,
    id: decoded.id,
    ancestors: decoded.ancestors,
    files: decoded.files,
    listed_files: Wording(decoded.header.attachments),
    asides: decoded.asides.map(aside => Wording(aside)),
    captions: Wording(decoded.captions),
    is_fully_read: decoded.is_fully_read,
    wording: body.wording(),
    passages: body.passages(),
    targets: body.targets(),
    linked_headings: body.linked_headings(),
    body,
    topic,
    is_reply,
    stamps: Set.of(decoded.stamps.filter_map(stamp => stamp.declared)),
  }
}

// One voice of one message in a list. Voice 0 is the message's writer, and the rest are quotations.
pub data Place { message: Size, voice: Size }

pub fn Place.speaker(self, messages: [Message]) -> read Voice {
  messages[@message].body.voices[@voice]
}

pub fn Place.wording(self, messages: [Message]) -> read Wording {
  messages[@message].body.voices[@voice].wording
}

// Its subject without marks such as "Re:". A quotation has none unless its heading prints one.
pub fn Place.topic(self, messages: [Message]) -> read Wording? {
  if @voice == 0 { messages[@message].topic } else { @speaker(messages).topic }
}

pub fn Place.text(self, messages: [Message]) -> Text {
  claim characters(result) == @written(messages)

  messages[@message].body.text_of(@voice)
}

// The same, with its marked lines.
pub fn Place.compared_text(self, messages: [Message]) -> Text {
  claim characters(result) == @written_with_marked(messages)

  messages[@message].body.text_with_marked(@voice)
}

pub fn Place.outline(self, messages: [Message]) -> Outline {
  messages[@message].body.outline(@voice)
}

// Its voice, with its marked lines as its own.
pub fn Place.whole(self, messages: [Message]) -> Voice { messages[@message].body.whole(@voice) }

pub fn Place.passages(self, messages: [Message]) -> List<Str> {
  claim every text: Text { result.has(text) == @has_passage(text, messages) }

  messages[@message].body.passages_in(@voice)
}

// The places that this one counts as part of, from the nearest outward.
pub fn Place.around(self, messages: [Message]) -> List<Place> {
  messages[@message].body.voices_around(@voice).map(voice => Place { message: @message, voice })
}

// Gives `compare` the two voices, each with its marked lines as its own.
pub inline fn Place.against<R: Owned>(
  self,
  original: Place,
  messages: [Message],
  compare: fn(Voice, Voice) -> R,
) -> R {
  messages[@message].body.against(@voice, messages[original.message].body, original.voice, compare)
}

// The links of the original that this quotation has changed.
pub fn Place.relinking(self, original: Place, messages: [Message]) -> Relinking {
  if messages[@message].targets.is_empty() { return Relinking {} }
  @against(original, messages, (quoted, own) => relinking.between(own, quoted))
}

// A place's wording, for claims. One that doesn't exist has no words.
pub spec fn Place.words(self, messages: [Message]) -> [u8] {
  if messages.get(@message) is some(message) and message.body.voices.get(@voice) is some(voice) {
    voice.wording.spaced
  } else {
    " "
  }
}

// The characters of its words and its links.
pub spec fn Place.written(self, messages: [Message]) -> [Int] {
  if messages.get(@message) is some(message) { message.body.written_by(@voice) } else { [] }
}

pub spec fn Place.written_with_marked(self, messages: [Message]) -> [Int] {
  if messages.get(@message) is some(message) {
    message.body.written_with_marked(@voice)
  } else {
    []
  }
}

pub spec fn Place.said_with_marked(self, messages: [Message]) -> [Int] {
  if messages.get(@message) is some(message) { message.body.said_with_marked(@voice) } else { [] }
}

pub spec fn Place.has_marked(self, messages: [Message]) -> Bool {
  messages.get(@message) is some(message) and message.body.has_marked(@voice)
}

// Whether these are its words, with those of any marked lines.
pub spec fn Place.says(self, words: [u8], messages: [Message]) -> Bool {
  characters(words) == @said_with_marked(messages)
    and (@has_marked(messages) or words == @words(messages))
}

pub spec fn Place.has_passage(self, text: Text, messages: [Message]) -> Bool {
  messages.get(@message) is some(message) and message.body.has_passage_in(@voice, text)
}

// The subject that a quotation prints, for claims.
pub spec fn Place.printed_subject(self, messages: [Message]) -> [u8] {
  if voice_at(self, messages) is some(voice) { voice.header.subject } else { "" }
}

pub spec fn voice_at(place: Place, messages: [Message]) -> Voice? {
  (try messages.get(place.message)).body.voices.get(place.voice)
}

fn Message.body_has(self, words: Wording) -> Bool {
  @wording.contains(words) or @linked_headings.contains(words)
}

// Whether the voice has `other`'s body unbroken, though a sign in one may be a mark in the other.
pub fn Message.has_body(self, voice: Size, other: Message) -> Bool {
  claim if result {
    appears_in_order(other.body.compared_characters(), @body.characters())
  }

  claim if result {
    spec plain = @body.wording_from(voice, other.wording.spaced.size)
    spec found = Signs.of(plain, other.wording)
    spec signed = other.body.wording(found)
    plain.has_unbroken(other.wording)
      or @body.wording_from(voice, signed.spaced.size, found).has_unbroken(signed)
  }

  quoted = @body.wording_from(voice, other.wording.spaced.size)
  if quoted.contains(other.wording) {
    proof wording.contained_is_in_order(quoted.spaced, other.wording.spaced, @body.characters())
    return true
  }

  signs = Signs.of(quoted, other.wording)
  if signs.is_empty() { return false }
  wanted = other.body.wording(signs)
  @body.wording_from(voice, wanted.spaced.size, signs).contains(wanted)
}

// Whether all of `other`'s text appears in this message, with its body unbroken in the given voice,
// and its passages and links anywhere, so long as that voice hasn't changed them.
pub fn Message.has_all_text(self, voice: Size, other: Message) -> Bool {
  claim if result { covers(self, other) }
  claim if result { @has_body(voice, other) }

  if not other.is_fully_read or not @passages.has_all(other.passages) { return false }
  if other.targets.any((target, is_own) => is_own and not @targets.has(target)) { return false }
  if not other.targets.is_empty() {
    changed = @body.against(voice, other.body, 0, (quoted, own) => relinking.between(own, quoted))
    if not changed.is_empty() { return false }
  }

  if not @has_body(voice, other) { return false }
  (@topic.contains(other.topic) or @body_has(other.topic))
    and (@listed_files.contains(other.listed_files) or @body_has(other.listed_files))
    and other.files.all(file => @files.has(file))
    and other.asides.all(
      aside => @asides.any(own => own.contains(aside))
        or @captions.contains(aside)
        or @body_has(aside)
    )
}
