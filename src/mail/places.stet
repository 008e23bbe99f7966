// One voice of one message in a list.
//
// A voice can be read in two ways. What's named `own_` leaves out its marked lines (marked.stet),
// and what's named `full_` counts them as its words.
// - Read it in full to decide whether two versions differ, and to show how.
// - Read its own words to search for its original, or to say who wrote something, as a
//   reconstruction does. Marked lines may be anyone's, and any two replies may share them.
import ./message { Message }
import ./outlines { Outline }
import ./relinking { Relinking }
import ./voices { Voice }
import ./wording { characters, Wording }

// Voice 0 is the message's writer, and the rest are quotations.
pub data Place { message: Size, voice: Size }

pub fn Place.own_voice(self, messages: [Message]) -> read Voice {
  messages[@message].body.voices[@voice]
}

pub fn Place.own_wording(self, messages: [Message]) -> read Wording {
  messages[@message].body.voices[@voice].wording
}

// Its subject without marks such as "Re:". A quotation has none unless its heading prints one.
pub fn Place.topic(self, messages: [Message]) -> read Wording? {
  if @voice == 0 { messages[@message].topic } else { @own_voice(messages).topic }
}

pub fn Place.own_text(self, messages: [Message]) -> Text {
  claim characters(result) == @own_written(messages)

  messages[@message].body.own_text(@voice)
}

pub fn Place.full_text(self, messages: [Message]) -> Text {
  claim characters(result) == @full_written(messages)

  messages[@message].body.full_text(@voice)
}

pub fn Place.outline(self, messages: [Message]) -> Outline {
  messages[@message].body.outline(@voice)
}

// Whether the two have the same words in full, though perhaps in another order, or with other
// signs.
pub fn Place.has_same_words_in_any_order(self, other: Place, messages: [Message]) -> Bool {
  @outline(messages).has_same_words_in_any_order(other.outline(messages))
}

pub fn Place.full_voice(self, messages: [Message]) -> Voice {
  messages[@message].body.full_voice(@voice)
}

pub fn Place.full_passages(self, messages: [Message]) -> List<Str> {
  claim every text: Text { result.has(text) == @has_full_passage(text, messages) }

  messages[@message].body.full_passages(@voice)
}

// The places that count this one among their marked lines, from the nearest outward.
pub fn Place.around(self, messages: [Message]) -> List<Place> {
  messages[@message].body.voices_around(@voice).map(voice => Place { message: @message, voice })
}

// Gives `compare` the two full voices.
pub inline fn Place.compare_in_full<R: Owned>(
  self,
  original: Place,
  messages: [Message],
  compare: fn(Voice, Voice) -> R,
) -> R {
  messages[@message].body.compare_in_full(
    @voice,
    messages[original.message].body,
    original.voice,
    compare,
  )
}

// The links of the original that this quotation has changed.
pub fn Place.relinking(self, original: Place, messages: [Message]) -> Relinking {
  if messages[@message].targets.is_empty() { return Relinking {} }
  @compare_in_full(original, messages, (quoted, own) => relinking.between(own, quoted))
}

// Its wording in full, for claims. One that doesn't exist has no words.
pub spec fn Place.full_words(self, messages: [Message]) -> [u8] {
  message = messages.get(@message) else return " "
  if message.body.has_marked(@voice) { return message.body.full_voice(@voice).wording.spaced }
  if voice_at(self, messages) is some(voice) { voice.wording.spaced } else { " " }
}

// The characters of its words and its links.
pub spec fn Place.own_written(self, messages: [Message]) -> [Int] {
  if messages.get(@message) is some(message) { message.body.own_written(@voice) } else { [] }
}

pub spec fn Place.full_written(self, messages: [Message]) -> [Int] {
  if messages.get(@message) is some(message) { message.body.full_written(@voice) } else { [] }
}

// The characters of its words alone.
pub spec fn Place.full_said(self, messages: [Message]) -> [Int] {
  if messages.get(@message) is some(message) { message.body.full_said(@voice) } else { [] }
}

pub spec fn Place.has_marked(self, messages: [Message]) -> Bool {
  messages.get(@message) is some(message) and message.body.has_marked(@voice)
}

// Whether these are its words, with those of any marked lines.
pub spec fn Place.says(self, words: [u8], messages: [Message]) -> Bool {
  characters(words) == @full_said(messages) and words == @full_words(messages)
}

pub spec fn Place.has_full_passage(self, text: Text, messages: [Message]) -> Bool {
  messages.get(@message) is some(message) and message.body.has_full_passage(@voice, text)
}

// The subject that a quotation prints, for claims.
pub spec fn Place.printed_subject(self, messages: [Message]) -> [u8] {
  if voice_at(self, messages) is some(voice) { voice.header.subject } else { "" }
}

pub spec fn voice_at(place: Place, messages: [Message]) -> Voice? {
  (try messages.get(place.message)).body.voices.get(place.voice)
}
