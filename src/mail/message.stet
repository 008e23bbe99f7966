// An uploaded message, ready to be compared with others.
import ./body { Body }
import ./decoding { File }
import ./header { Header }
import ./identity
import ./wording { Wording }

pub type Message {
  pub readonly header: Header,
  pub readonly id: Text?,
  pub readonly ancestors: List<Text>,
  pub readonly files: List<File>,
  pub readonly asides: List<Wording>,
  pub readonly is_fully_read: Bool,
  pub readonly body: Body,
  pub readonly wording: Wording,  // The whole body, with all that it quotes.
  pub readonly topic: Wording,
  pub readonly is_reply: Bool,
}

pub fn Message.new(upload: [u8]) -> Message {
  decoded = decoding.decode(upload)
  body = Body(decoded.text)
  (topic, is_reply) = identity.topic_of(decoded.header.subject)
  Message {
    header: decoded.header,
    id: decoded.id,
    ancestors: decoded.ancestors,
    files: decoded.files,
    asides: decoded.asides.map(aside => Wording(aside)),
    is_fully_read: decoded.is_fully_read,
    wording: body.wording_from(0),
    body,
    topic,
    is_reply,
  }
}

// One voice of one message in a list. Voice 0 is the message's writer, and the rest are quotations.
pub data Place { message: Size, voice: Size }

pub fn Place.wording(self, messages: [Message]) -> read Wording {
  messages[@message].body.voices[@voice].wording
}

// Whether all of `other`'s text appears in this message, with its body unbroken in the given voice.
pub fn Message.has_all_text(self, voice: Size, other: Message) -> Bool {
  listed_files = Wording(other.header.attachments)
  other.is_fully_read
    and @body.wording_from(voice, other.wording.spaced.size).contains(other.wording)
    and (@topic.contains(other.topic) or @wording.contains(other.topic))
    and (Wording(@header.attachments).contains(listed_files) or @wording.contains(listed_files))
    and other.files.all(file => @files.has(file))
    and other.asides.all(
      aside => @asides.any(own => own.contains(aside)) or @wording.contains(aside)
    )
}
