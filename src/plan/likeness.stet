// Judges whether a quotation is of a given message. A wrong answer can't hide any text: a quotation
// that matches nothing is reconstructed, and one that matches is shown if its wording differs.
import xxh
import ../mail/identity { Agreement, People, Sent }
import ../mail/wording { Wording }

// What's known of a message, apart from its words.
pub data Traits { sender: People, sent: Sent?, topic: Wording, id: Text? }

pub fn Traits.compare_times(self, other: Traits) -> Agreement {
  if @sent is some(mine) and other.sent is some(theirs) { mine.compare(theirs) } else { :unknown }
}

// How a quotation's words compare with an original's, from worst to best.
pub type Fit = unlike | similar | excerpt | equal

// With fewer words than this, two people could well have written the same thing.
const distinctive_words = 6

pub fn fit(quoted: Wording, original: Wording) -> Fit {
  if quoted == original { return :equal }
  if quoted.is_empty() { return :unlike }
  if original.contains(quoted) { return :excerpt }
  (mine, theirs) = (word_pairs(quoted), word_pairs(original))
  shared = mine.count(pair => theirs.has(pair))
  is_similar =
    2 * shared >= mine.size or (2 * shared >= theirs.size and shared >= distinctive_words)
  if is_similar { :similar } else { :unlike }
}

// A hash of each two words in a row. The start and the end of the text each count as a word.
pub fn word_pairs(wording: Wording) -> Set<u64> {
  var pairs = Set<u64>(), previous: u64 = 0
  for word in wording.words() {
    pairs.add(xxh.xxh64(word, previous))
    previous = xxh.xxh64(word)
  }

  pairs.add(previous)
  pairs
}

// What the headers say about a quotation and a message that it might be of.
pub data Evidence {
  sender: Agreement,
  is_name_and_address: Bool,  // One sender is only a name, and the other only an address.
  time: Agreement,
  id: Agreement,
  is_same_topic: Bool,
  has_no_topic: Bool,
  is_in_step: Bool?,  // Whether the times differ by whole hours, if both are known.
}

pub fn Evidence.new(quoted: Traits, original: Traits) -> Evidence {
  Evidence {
    sender: quoted.sender.compare(original.sender),
    is_name_and_address: quoted.sender.cant_be_compared(original.sender),
    time: quoted.compare_times(original),
    id: match (quoted.id, original.id) {
      (some(mine), some(theirs)) => if mine == theirs { :agrees } else { :conflicts }
      else => :unknown
    },
    is_same_topic: quoted.topic == original.topic and not quoted.topic.is_empty(),
    has_no_topic: quoted.topic.is_empty() and original.topic.is_empty(),
    is_in_step: if quoted.sent is some(mine) and original.sent is some(theirs) {
      mine.differs_by_whole_hours(theirs)
    } else {
      none
    },
  }
}

// A quotation's id is only inferred from the reply's header, so a conflict there doesn't settle it.
pub fn Evidence.rules_out(self) -> Bool {
  @sender is :conflicts
    or @time is :conflicts
    or @is_name_and_address and @id is not :agrees and @time is not :agrees
}

// Whether the headers single out this message, whatever the quotation says.
pub fn Evidence.names_it(self) -> Bool {
  @id is :agrees or (@sender is :agrees and @time is :agrees)
}

// Whether they name it, or would if the quoter's clock is in another zone.
pub fn Evidence.points_to_it(self) -> Bool {
  @id is :agrees or (@sender is :agrees or @is_name_and_address) and @is_in_step != false
}

// Why a quotation is taken to be of a message, from the weakest reason to the strongest.
pub type Grounds = likely_words | headers | distinctive_words | headers_and_words

// Returns none if the quotation isn't of that message.
pub fn grounds(evidence: Evidence, closeness: Fit, quoted: Wording) -> Grounds? {
  if evidence.rules_out() { return none }
  if evidence.names_it() {
    if closeness is not :unlike { return :headers_and_words }

    // Someone may send two messages in a minute, but seldom on one subject.
    is_sure = evidence.id is :agrees or evidence.is_same_topic or evidence.has_no_topic
    return if is_sure { :headers } else { none }
  }

  is_distinctive = quoted.spaced.count(" ") > distinctive_words
  if is_distinctive and closeness is :equal | :excerpt { return :distinctive_words }
  if closeness is :unlike or evidence.id is :conflicts { return none }

  // A signature alone can make two messages similar.
  if closeness is :similar and evidence.is_in_step == false { return none }
  is_likely = evidence.is_same_topic
    or (evidence.has_no_topic and (is_distinctive or evidence.sender is :agrees))
    or (is_distinctive and evidence.sender is :agrees and evidence.is_in_step == true)
  if is_likely { :likely_words } else { none }
}
