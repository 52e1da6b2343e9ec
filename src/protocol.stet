// Parses the lines that clients send. README.md describes them.
import time
import ./access { Role }
import ./labels { Label }
import ./passes { EntryCount, PassId, Terms }
import ./plates { Plate }
import ./readings { Departure, Sighting }
import ./rejection { Rejection }
import ./reservations { PlateList, Reservation, ReservationId, Version }

pub type Request =
  | ping
  | enter(sighting: Sighting?)  // This is none if the plate is unreadable.
  | command(Command)

// What the office and staff may ask of the saved data.
pub type Command =
  | update(id: ReservationId, version: Version)
  | events(after: Int)
  | acknowledge(through: Int)
  | inside(after: Plate?)
  | clear(plate: Plate, entered_at: Moment?)
  | issue(id: PassId, terms: Terms)
  | revoke(id: PassId)
  | passes(after: PassId?)
  | overdue(after: Plate?)
  | forget(through: Moment)

// Drops a line's byte-order mark, and turns each no-break space into a space.
fn plain(line: [u8]) -> List<u8> {
  (line.strip_prefix("\u{feff}") else line).replace("\u{a0}", " ")
}

// Returns none if the line isn't UTF-8.
fn text_of(line: [u8]) -> Text? { plain(line).into_text() }

// Whether a line is for this command, whatever follows. Bytes that aren't UTF-8 may follow with no
// space, since they may be one in another encoding.
fn begins_with(line: [u8], command: Str) -> Bool {
  bytes = plain(line)
  word = bytes.words().first() else return false
  end = if word.utf8() is none { word.find_where(byte => byte >= 0x80) } else { none }
  word[..(end else word.size)].equals_no_case_ascii(command)
}

// Parses a connection's first line into a role and a token.
pub fn parse_hello(line: [u8]) -> (Role, Text)? {
  text = try text_of(line)
  [command, role, token] = text.words().list() else return none
  if command.upper_ascii() != "HELLO" { return none }
  (try Role.from_name(role.lower_ascii()), token)
}

// An exit isn't a Request, since a Request can be rejected. Any line that begins with the word
// counts, whatever follows it.
pub fn is_exit(line: [u8]) -> Bool { begins_with(line, "EXIT") }

// Returns none if the plate in an exit's line is unreadable. A malformed time counts as not given.
pub fn parse_exit(line: [u8]) -> Departure? {
  text = try text_of(line)
  var words = text.words().list()
  if words.size < 2 { return none }

  // The time comes last, or just before the tag.
  place = words.size - if words[words.size - 1].starts_with("#") { 2 } else { 1 }
  left_at: Moment? = match try take_time(edit words, place) {
    :valid(at) => at
    :absent | :malformed => none
  }

  Departure { sighting: try parse_sighting(words[1..]), left_at }
}

// The time that an EXIT or a CLEAR may give.
type GivenTime = absent | malformed | valid(Moment)

// Only a malformed time needs its @ to count as one.
fn given_time(word: Str) -> GivenTime {
  marked = word.strip_prefix("@")
  if time.parse(marked else word) is some(at) { return :valid(at) }
  if marked is none { :absent } else { :malformed }
}

// Removes the word at this place if it's a time. Returns none if there's a time anywhere else.
fn take_time(edit words: List<Str>, place: Int) -> GivenTime? {
  given = given_time(words[place])
  if given is not :absent { _ = words.remove(place) }
  if words.all(word => given_time(word) is :absent) { given } else { none }
}

pub fn parse(line: [u8]) -> Request {
  text = text_of(line) else {
    if begins_with(line, "ENTER") { return :enter(none) }
    fail Rejection.unknown_command
  }

  words = text.words().list()
  name = (words.first() else fail Rejection.unknown_command).upper_ascii()
  arguments = words[1..]
  match name {
    "PING" => if arguments.is_empty() { :ping } else { fail Rejection.bad_arguments }
    "ENTER" => :enter(parse_sighting(arguments))
    else => :command(parse_command(name, arguments))
  }
}

fn parse_command(name: Str, arguments: [Str]) -> Command {
  match name {
    "RESERVE" => parse_reserve(arguments)
    "CANCEL" => parse_cancel(arguments)
    "EVENTS" => :events(if arguments.is_empty() { 0 } else { parse_number(only(arguments)) })
    "ACK" => :acknowledge(parse_number(only(arguments)))
    "INSIDE" => :inside(parse_optional_plate(arguments))
    "CLEAR" => parse_clear(arguments)
    "PASS" => parse_pass(arguments)
    "REVOKE" => :revoke(parse_label(only(arguments)))
    "PASSES" => :passes(if arguments.is_empty() { none } else { parse_label(only(arguments)) })
    "OVERDUE" => :overdue(parse_optional_plate(arguments))
    "FORGET" => :forget(parse_time(only(arguments)))
    else => fail Rejection.unknown_command
  }
}

fn only(arguments: [Str]) -> Str {
  [argument] = arguments else fail Rejection.bad_arguments
  argument
}

// Reads a plate, which may be several words, and then an optional tag such as #17.
fn parse_sighting(arguments: [Str]) -> Sighting? {
  tag = (try arguments.last()).strip_prefix("#")
  if tag == "" { return none }
  plate_words = if tag is none { arguments } else { arguments[..arguments.size - 1] }
  Sighting { plate: try plates.parse(plate_words.join(" ")), tag }
}

fn parse_reserve(arguments: [Str]) -> Command {
  [id, revision, check_in_word, checkout_word, early_minutes, _, ..] =
    arguments else fail Rejection.bad_arguments
  check_in = parse_time(check_in_word)
  checkout = parse_time(checkout_word)
  if checkout <= check_in { fail Rejection.bad_stay }

  reservation = Reservation {
    plates: parse_plates(arguments[5..].join(" ")),
    check_in,
    checkout,
    early_arrival: parse_minutes(early_minutes),
  }

  :update(parse_label(id), Version { revision: parse_number(revision), reservation })
}

fn parse_cancel(arguments: [Str]) -> Command {
  [id, revision] = arguments else fail Rejection.bad_arguments
  :update(parse_label(id), Version { revision: parse_number(revision), reservation: none })
}

fn parse_clear(arguments: [Str]) -> Command {
  if arguments.is_empty() { fail Rejection.bad_plate }
  var words = copy arguments
  given = take_time(edit words, arguments.size - 1) else fail Rejection.bad_plate
  plate = parse_plate(words.join(" "))
  match given {
    :valid(at) => :clear(plate, at)
    :absent => :clear(plate, none)
    :malformed => fail Rejection.bad_time
  }
}

fn parse_pass(arguments: [Str]) -> Command {
  [id, until, entries, note, plate] = arguments else fail Rejection.bad_arguments
  :issue(parse_label(id), Terms {
    until: parse_time(until),
    entries: parse_entries(entries),
    note: parse_label(note),
    plate: parse_plate(plate),
  })
}

fn parse_entries(word: Str) -> EntryCount? {
  if word.equals_no_case_ascii("any") { return none }
  count = EntryCount.of(parse_number(word)) else fail Rejection.bad_number
  count
}

fn parse_plates(text: Str) -> PlateList {
  var found = List<Plate>()
  for spelling in text.split(',') { found.push_unique(parse_plate(spelling)) }
  PlateList.of(found) else fail Rejection.too_many_plates
}

fn parse_optional_plate(words: [Str]) -> Plate? {
  if words.is_empty() { none } else { parse_plate(words.join(" ")) }
}

fn parse_plate(text: Str) -> Plate { plates.parse(text) else fail Rejection.bad_plate }

// Whether text can be sent to a client as one word of a line.
pub fn is_word(text: Str) -> Bool { text.size > 0 and text.bytes.all(byte => byte is '!'..='~') }

fn parse_label(word: Str) -> Label {
  // In an event, "-" stands for no reservation.
  if not is_word(word) or word == "-" { fail Rejection.bad_id }
  Label.of(word) else fail Rejection.bad_id
}

fn parse_number(word: Str) -> Int { word.parse_digits(10) else fail Rejection.bad_number }

fn parse_minutes(word: Str) -> Duration {
  minutes = u32.of(parse_number(word)) else fail Rejection.bad_number
  1m * minutes
}

fn parse_time(word: Str) -> Moment { time.parse(word) else fail Rejection.bad_time }
