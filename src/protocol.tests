const stay = "2027-07-01T15:00:00-07:00 2027-07-04T11:00:00-07:00"

test "a reservation has its times in any zone, and its plates in any spelling" {
  reservation = Reservation {
    plates: ["ABC123", "RV9"],
    check_in: parse_time("2027-07-01T22:00:00Z"),
    checkout: parse_time("2027-07-04T18:00:00Z"),
    early_arrival: 90m,
  }

  expect parse("RESERVE r1 3 {stay} 90 abc 123, RV-9,ABC123")
    == :command(:update("r1", Version { revision: 3, reservation }))
}

test "a malformed reservation is rejected, with what's wrong" {
  expect parse("RESERVE r1 1 {stay} 90") fails :bad_arguments
  expect parse("RESERVE {each("r\u{7}", "-")} 1 {stay} 90 A1") fails :bad_id
  expect parse("RESERVE r1 one {stay} 90 A1") fails :bad_number
  expect parse("RESERVE r1 1 {stay} {each("-1", "4294967296")} A1") fails :bad_number
  expect parse("RESERVE r1 1 2027-07-01T15:00:00 2027-07-04T11:00:00 90 A1") fails :bad_time
  expect parse("RESERVE r1 1 2027-07-01T15:00:00Z 2027-07-01T15:00:00Z 90 A1") fails :bad_stay
  expect parse("RESERVE r1 1 {stay} 90 A1,") fails :bad_plate

  fleet = List.filled_by(21, i => "CAR{i}").join(",")
  expect parse("RESERVE r1 1 {stay} 90 {fleet}") fails :too_many_plates
}

test "a camera's line has a plate, and may end with a tag" {
  expect parse("ENTER abc 123") == :enter(Sighting { plate: "ABC123", tag: none })
  expect parse("ENTER abc 123 #17") == :enter(Sighting { plate: "ABC123", tag: "17" })
  expect parse_exit("EXIT abc 123 #17")?.sighting == Sighting { plate: "ABC123", tag: "17" }
  expect parse(each("ENTER #17", "ENTER ABC#17", "ENTER ABC #")) == :enter(none)
}

test "an exit may have one time, on either side of its tag, and an entry has none" {
  given = "@1970-01-01T01:00:00+01:00"
  sighting = Sighting { plate: "A1", tag: "7" }
  expect parse_exit(each("EXIT A 1 #7 {given}", "EXIT A 1 {given} #7"))
    == Departure { sighting, left_at: Moment.epoch() }
  expect parse_exit(each("EXIT A1 #7", "EXIT A1 #7 @", "EXIT A1 @soon #7"))
    == Departure { sighting, left_at: none }
  for rest in ["{given}", "{given} #7", "{given} A1", "A1{given}", "A1 {given} #7 {given}"] {
    expect parse_exit("EXIT {rest}") is none
  }

  expect parse(each("ENTER A1 #7 {given}", "ENTER A1 {given} #7")) == :enter(none)
}

test "a clearing has a plate, and may end with a time" {
  given = "@1970-01-01T01:00:00+01:00"
  expect parse("CLEAR a 1") == :command(:clear("A1", none))
  expect parse("CLEAR a 1 {given}") == :command(:clear("A1", Moment.epoch()))
  expect parse(each("CLEAR A1 @", "CLEAR A1 @1970-01-01T00:00:00")) fails :bad_time
  expect parse(each("CLEAR", "CLEAR {given}", "CLEAR A1{given}")) fails :bad_plate
}

const noon = "1970-01-01T13:00:00+01:00"

test "a pass has its end in any zone, its entries, a note, and a plate in any spelling" {
  (word, entries) = each<(Text, EntryCount?)>(("1", 1), ("99", 99), ("any", none), ("ANY", none))
  terms = Terms { plate: "W1", until: Moment.epoch() + 12h, entries, note: "walk-in" }
  expect parse("PASS p1 {noon} {word} walk-in {each("W1", "w-1")}") == :command(:issue("p1", terms))
}

test "a malformed pass is rejected, with the first thing that's wrong" {
  bad_id = each("-", "é", "x".repeat(65))
  expect parse(each("PASS", "PASS - soon 0 -", "PASS - soon 0 - A1 #7")) fails :bad_arguments
  expect parse("PASS {bad_id} soon 0 - D?1") fails :bad_id
  expect parse("PASS p1 soon 0 - D?1") fails :bad_time
  for entries in ["0", "100", "-1", "many", "99999999999999999999"] {
    expect parse("PASS p1 {noon} {entries} - D?1") fails :bad_number
  }

  expect parse("PASS p1 {noon} 1 {bad_id} D?1") fails :bad_id
  for plate in ["D?1", "D？1", "A1,B2", "A1#7"] {
    expect parse("PASS p1 {noon} 1 visit {plate}") fails :bad_plate
  }
}

test "a revocation has just an id" {
  expect parse("revoke p1") == :command(:revoke("p1"))
  expect parse(each("REVOKE", "REVOKE p1 p2")) fails :bad_arguments
  expect parse("REVOKE -") fails :bad_id
}

test "the listings of passes and overdue cars may say where to start" {
  expect parse("PASSES") == :command(:passes(none)) and parse("OVERDUE") == :command(:overdue(none))
  expect parse("PASSES p1") == :command(:passes("p1"))
  expect parse("OVERDUE a 1") == :command(:overdue("A1"))
  expect parse("PASSES p1 p2") fails :bad_arguments
  expect parse("PASSES -") fails :bad_id
  expect parse("OVERDUE A?") fails :bad_plate
}

test "FORGET has just a time, in any zone" {
  expect parse("forget {noon}") == :command(:forget(Moment.epoch() + 12h))
  expect parse(each("FORGET", "FORGET {noon} {noon}", "FORGET very soon")) fails :bad_arguments
  expect parse(each("FORGET soon", "FORGET 1970-01-01T00:00:00", "FORGET @{noon}")) fails :bad_time
}

// ## Drawn lines

table Word   | spelling: Str {
  letters    | "rv"
  digits     | "9"
  hyphened   | "RV-9"
  tag        | "#7"
  date       | "2027-06-02"
  local_time | "2027-06-02T11:30:00"
  bad_time   | "@soon"
  utc_time   | "2027-06-02T11:30:00Z"
  zoned_time | "2027-06-02T04:30:00.25-07:00"
  lower_time | "2027-06-02t11:30:00z"
  marked     | "@2027-06-02T11:30:00Z"
}

type Words = List<Word> where it.size <= 4

fn spelled(words: Words) -> Text { words.map(word => word.spelling).join(" ") }

type Parsed = request(Request) | rejected(Rejection)

fn parsed(line: [u8]) -> Parsed {
  request = parse(line) catch reason { return :rejected(reason) }
  :request(request)
}

test "an exit or a clearing means the same, whether or not its times have their @" (words: Words) {
  marked = words
    .map(
      word => "{if word is :utc_time | :zoned_time | :lower_time { "@" } else { "" }}{word.spelling}"
    )
    .join(" ")
  expect parse_exit("EXIT {spelled(words)}") == parse_exit("EXIT {marked}")
  expect parsed("CLEAR {spelled(words)}") == parsed("CLEAR {marked}")
}

test "any other word of an exit or a clearing is still part of its plate" {
  words = "C {each<Word>(:letters, :digits, :date, :local_time).spelling}"
  plate = parse_plate(words)
  expect parse_exit("EXIT {words}")?.sighting == Sighting { plate, tag: none }
  expect parse("CLEAR {words}") == :command(:clear(plate, none))
}

test "a pass is only ever for the plate in its last word" (words: Words) {
  answer = parsed("PASS p1 {noon} 1 {spelled(words)}")
  expect (answer == :rejected(:bad_arguments)) == (words.size != 2)
  if answer is :request(:command(:issue(_, terms))) {
    expect terms.note == words[0].spelling and plates.parse(words[1].spelling) == terms.plate
  }
}

table Opening | words: Str {
  hello       | "HELLO camera north-0123456789abcdef"
  enter       | "ENTER"
  exit        | " exit"
  ping        | "PING"
  reserve     | "RESERVE r1 1 2027-07-01T15:00:00Z 2027-07-04T11:00:00Z 90"
  clear       | "CLEAR"
  pass        | "PASS p1 2027-07-01T15:00:00Z 1"
  inside      | "INSIDE"
}

test "a byte-order mark and no-break spaces don't change what a line means" (
  opening: Opening,
  words: Words,
  has_mark: Bool,
  no_breaks: u16,
) {
  plain = "{opening.words} {spelled(words)}"
  var odd = if has_mark { "\u{feff}" } else { "" }
  for place, word in plain.split(' ').list() {
    odd.add("{word}{if (no_breaks >> place) % 2 == 1 { "\u{a0}" } else { " " }}")
  }

  expect parse_hello(odd) == parse_hello(plain) and parsed(odd) == parsed(plain)
  expect is_exit(odd) == (opening is :exit)
  if opening is :exit { expect parse_exit(odd) == parse_exit(plain) }
}

test "whatever bytes follow ENTER or EXIT, the camera gets a decision" (
  words: Words,
  bytes: List<u8>,
) {
  rest = concat([" ", spelled(words), bytes])
  expect parse(concat(["ENTER", rest])) is :enter(_)
  expect is_exit(concat(["EXIT", rest]))
}

// These are Latin-1's no-break space and Ü, half of a UTF-8 no-break space, and a surrogate.
const not_utf8: List<List<u8>> = [[0xa0], [0xdc], [0xc2], [0xed, 0xa0, 0x80]]

test "a reading with bytes that aren't UTF-8 is unreadable, wherever they are" (
  words: Words,
  place: u8,
) {
  plain = " A1 {spelled(words)}"
  split = place % (plain.size + 1)
  rest = concat([plain[..split], each(not_utf8), plain[split..]])
  expect parse(concat(["ENTER", rest])) == :enter(none)
  expect is_exit(concat(["EXIT", rest])) and parse_exit(concat(["EXIT", rest])) is none
  expect parse(concat([each("CLEAR", "INSIDE", "ENTERS"), rest])) fails :unknown_command
}

test "no line makes the parser panic" (line: List<u8>) {
  _ = parse_hello(line)
  _ = parse_exit(line)
  _ = parse(line) catch _ {}
}
