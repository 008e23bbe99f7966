// Who sent a message, when, and about what. Each mail program writes these in its own way, so two
// spellings may agree, conflict, or leave it open.
import unicode
import zone
import ./wording { Wording }

pub type Agreement = agrees | unknown | conflicts

// The addresses and the words of the names in a From or a To field, in lower case.
pub type People { addresses: Set<Text> = Set(), names: Set<Text> = Set() }

const around_names = ascii_set("<>[](),;\"*")

pub fn People.new(field: Str) -> People {
  var people = People {}
  for word in unicode.words(unicode.lower(field)) {
    for piece in word.split_in(around_names) {
      part = piece.trim_prefix("mailto:").trim_chars(ascii_set(".'"))
      if part.has('@') {
        people.addresses.add(part)
      } else if not part.is_empty() {
        people.names.add(part)
      }
    }
  }

  people
}

// What to list a sender under: an address, and a name whose words may be written in any order.
pub fn People.keys(self) -> List<Text> {
  name = @names.keys().sorted().join(" ")
  [@addresses.keys().first() else "", name].filter(key => not key.is_empty())
}

pub fn People.includes(self, person: People) -> Bool {
  @addresses.has_any(person.addresses)
    or (not person.names.is_empty() and @names.has_all(person.names))
}

pub fn People.compare(self, other: People) -> Agreement {
  if @addresses.has_any(other.addresses) { return :agrees }
  both_have_addresses = not @addresses.is_empty() and not other.addresses.is_empty()
  if @names.is_empty() or other.names.is_empty() {
    return if both_have_addresses { :conflicts } else { :unknown }
  }

  if not @names.has_all(other.names) and not other.names.has_all(@names) { return :conflicts }

  // One name at two addresses may be one person or two.
  if both_have_addresses { :unknown } else { :agrees }
}

// Whether one is only a name and the other only an address, so that they could be any two people.
pub fn People.cant_be_compared(self, other: People) -> Bool {
  @is_only_name() and other.is_only_address() or @is_only_address() and other.is_only_name()
}

fn People.is_only_name(self) -> Bool { @addresses.is_empty() and not @names.is_empty() }

fn People.is_only_address(self) -> Bool { @names.is_empty() and not @addresses.is_empty() }

const minutes_a_day = 24 * 60

// A time as the writer's clock showed it, in minutes since 1970.
pub type Sent {
  minute: Int,
  minute_if_day_first: Int,  // 3/4/2021 is read as March 4, but it may be April 3.
  offset: Int?,
  has_time: Bool,
}

pub fn Sent.parse(written: Str) -> Sent? {
  words = unicode.words(written)
  has_weekday = words.first() is some(first) and weekdays.has(first.first_bytes(3))
  text = words[if has_weekday { 1 } else { 0 }..].join(" ")
  readings = spell_out_months(text).filter_map(each => zone.parse_email_date(each))
  parsed = try (readings.first() else zone.parse_iso8601(text))
  Sent {
    minute: local_minute(parsed),
    minute_if_day_first: local_minute(readings.last() else parsed),
    offset: parsed.offset.map(seconds => seconds / 60),
    has_time: text.has(':'),
  }
}

// Reads a field that has nothing but a date. If its zone can't be read, it may be from any.
pub fn Sent.in_field(field: Str) -> Sent? {
  if Sent.parse(field) is some(sent) { return sent }
  words = unicode.words(field)
  clock = try words.find_where(word => word.has(':'))
  has_half =
    words.get(clock + 1) is some(next) and next.lower_ascii() is "am" | "pm" | "a.m." | "p.m."
  Sent.parse(words.first_items(clock + if has_half { 2 } else { 1 }).join(" "))
}

pub const weekdays: List<Text> = ["Mon", "Tue", "Wed", "Thu", "Fri", "Sat", "Sun"]

pub const months: List<Text> = [
  "Jan", "Feb", "Mar", "Apr", "May", "Jun", "Jul", "Aug", "Sep", "Oct", "Nov", "Dec",
]

// Returns each way to read a date such as 3/4/21 or 2021-03-04, or else the text as it is.
fn spell_out_months(text: Str) -> List<Text> {
  (date, after) = text.cut(' ')
  clock = after else ""
  parts = date.trim_suffix(",").split_in(ascii_set("/.-")).list()
  [a, b, c] = parts else return [text]
  if parts.any(part => part.to_u64() is none) { return [text] }
  orders: List<(Str, Str, Str)> = if a.size == 4 { [(b, c, a)] } else { [(a, b, c), (b, a, c)] }
  orders.filter_map(((month, day, year)) => {
    number = try month.to_int()
    "{day} {try months.get(number - 1)} {year} {clock}"
  })
}

fn local_minute(parsed: zone.ParsedTime) -> Int {
  local = parsed.local_time()
  local.date.at(local.time).seconds().floor_div(60)
}

// The one or two minutes that it may mean.
pub fn Sent.readings(self) -> List<Int> {
  if @minute == @minute_if_day_first { [@minute] } else { [@minute, @minute_if_day_first] }
}

// The days that it may be on, and `margin` more on each side.
pub fn Sent.days(self, margin: Int) -> List<Int> {
  @readings().flat_map(minute => {
    List.filled_by(2 * margin + 1, at => minute.floor_div(minutes_a_day) - margin + at)
  })
}

// For sorting. A time that names no zone is taken as UTC.
pub fn Sent.order(self) -> Int { @minute - (@offset else 0) }

// Whether this is the later time, whatever zones the two were written in.
pub fn Sent.is_surely_after(self, other: Sent) -> Bool {
  // Allow an hour for a clock that's wrong.
  if @offset is not none and other.offset is not none { return @order() > other.order() + 60 }
  min(@minute, @minute_if_day_first)
    > max(other.minute, other.minute_if_day_first) + 2 * minutes_a_day
}

pub fn Sent.compare(self, other: Sent) -> Agreement {
  var best = Agreement.conflicts
  for mine in [@minute, @minute_if_day_first] {
    for theirs in [other.minute, other.minute_if_day_first] {
      match @compare_gap(other, mine - theirs) {
        :agrees => return :agrees
        :unknown => best = :unknown
        :conflicts => {}
      }
    }
  }

  best
}

// Whether the two clocks show the same minutes, as most zones do.
pub fn Sent.differs_by_whole_hours(self, other: Sent) -> Bool {
  not @has_time or not other.has_time or (@minute - other.minute) % 60 == 0
}

// A quotation's time is on the quoter's clock, which may be in another zone or a minute out.
fn Sent.compare_gap(self, other: Sent, gap: Int) -> Agreement {
  if not @has_time or not other.has_time {
    return if gap.abs() < 2 * minutes_a_day { :unknown } else { :conflicts }
  }

  if @offset is some(mine) and other.offset is some(theirs) {
    real_gap = (gap - mine + theirs).abs()
    return if real_gap == 0 { :agrees } else if real_gap == 1 { :unknown } else { :conflicts }
  }

  if gap == 0 { return :agrees }
  if gap.abs() <= 26 * 60 and (gap.abs() + 1) % 15 <= 2 { :unknown } else { :conflicts }
}

const reply_marks: List<Text> = ["re:", "fw:", "fwd:", "aw:", "wg:", "sv:"]
const gateway_marks: List<Text> = ["[external]", "[ext]"]

// A subject without what mail programs put in front of it, and whether that made it a reply or a
// forward.
pub fn topic_of(subject: Str) -> (Wording, Bool) {
  var rest = subject.trim(), is_reply = false
  loop {
    start = rest.first_bytes(10).lower_ascii()
    if reply_marks.first_where(mark => start.starts_with(mark)) is some(mark) {
      is_reply = true
      rest = rest[mark.size..].trim_start()
    } else if gateway_marks.first_where(mark => start.starts_with(mark)) is some(mark) {
      rest = rest[mark.size..].trim_start()
    } else {
      return (Wording(rest), is_reply)
    }
  }
}
