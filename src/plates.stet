// License plates, in the one spelling that the gate compares.
import unicode

const max_plate_size = 48

pub type Plate = Text where 1 <= it.size <= max_plate_size

// A camera and a clerk seldom spell a plate the same way, so case and separators don't count.
// Look-alikes such as O and 0 stay apart, since they may be two people's plates.
pub fn parse(text: Str) -> Plate? {
  var plate = ""
  for character in unicode.nfkc(unicode.upper(text)).chars {
    if character is ' ' | '-' | '.' | '·' { continue }
    if not (unicode.is_letter(character) or unicode.is_digit(character)) { return none }
    plate.push_char(character)
  }

  Plate.of(plate)
}

expect parse(each("ABC123", "abc 123", " A.B.C-123")) == "ABC123"
expect parse(each("MÜ-AB 12", "mu\u{308} ab 12")) == "MÜAB12"
expect parse("O0") == "O0"
expect parse(each("", "--", "AB?123", "AB\r1", "A".repeat(max_plate_size + 1))) is none
