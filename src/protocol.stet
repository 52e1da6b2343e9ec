// Parses the lines that clients send. README.md describes them.
import time
import ./plates { Plate }
import ./rejection { Rejection }
import ./reservations { PlateList, Reservation, ReservationId, Version }

pub type Request = update(id: ReservationId, version: Version)

pub fn parse(line: [u8]) -> Request {
  text = line.utf8() else fail Rejection.unknown_command
  words = text.words().list()
  command = words.first() else fail Rejection.unknown_command
  arguments = words[1..]
  match command.upper_ascii() {
    "RESERVE" => parse_reserve(arguments)
    else => fail Rejection.unknown_command
  }
}

fn parse_reserve(arguments: [Str]) -> Request {
  [id, revision, check_in_word, checkout_word, early_minutes, _, ..] =
    arguments else fail Rejection.bad_arguments
  check_in = parse_time(check_in_word)
  checkout = parse_time(checkout_word)
  if checkout <= check_in { fail Rejection.bad_stay }

  reservation = Reservation {
    plates: parse_plates(arguments[5..].join(" ")),
    check_in,
    checkout,
    early_arrival: parse_minutes(early_minutes),
  }

  :update(parse_id(id), Version { revision: parse_number(revision), reservation })
}

fn parse_plates(text: Str) -> PlateList {
  var found = List<Plate>()
  for spelling in text.split(',') { found.push_unique(parse_plate(spelling)) }
  PlateList.of(found) else fail Rejection.too_many_plates
}

fn parse_plate(text: Str) -> Plate { plates.parse(text) else fail Rejection.bad_plate }

// An id is sent back to other clients, so it can't hold anything that would break a line.
fn parse_id(word: Str) -> ReservationId {
  if not word.bytes.all(byte => byte is '!'..='~') { fail Rejection.bad_id }
  ReservationId.of(word) else fail Rejection.bad_id
}

fn parse_number(word: Str) -> Int { word.parse_digits(10) else fail Rejection.bad_number }

fn parse_minutes(word: Str) -> Duration {
  minutes = u32.of(parse_number(word)) else fail Rejection.bad_number
  1m * minutes
}

fn parse_time(word: Str) -> Moment { time.parse(word) else fail Rejection.bad_time }
