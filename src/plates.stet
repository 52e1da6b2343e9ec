// License plates, in the one spelling that the gate compares.
import unicode

const max_plate_size = 48

pub type Plate = Text where 1 <= it.size <= max_plate_size

// A camera and a clerk seldom spell a plate the same way, so case and separators don't count.
// Look-alikes such as O and 0 stay apart, since they may be two people's plates.
pub fn parse(text: Str) -> Plate? {
  var plate = "", follows_letter = false
  for character in capitals(text).chars {
    if unicode.is_default_ignorable(character) { continue }

    is_part_of_letter = unicode.is_letter(character) or (follows_letter and is_mark(character))
    if is_part_of_letter or unicode.is_digit(character) {
      plate.push_char(character)
    } else if not is_separator(character) {
      return none
    }

    follows_letter = is_part_of_letter
  }

  Plate.of(unicode.nfc(plate))
}

// Characters are taken apart first, since º holds a small o, and lowered, since ẞ has to match ß.
fn capitals(text: Str) -> Text { unicode.upper(unicode.lower(unicode.nfkd(text))) }

// An accent, or a vowel sign in a script such as Thai.
fn is_mark(character: Char) -> Bool {
  unicode.category(character) is :nonspacing_mark | :spacing_mark
}

fn is_separator(character: Char) -> Bool {
  character is '.' | '·' | '•' | '・'
    or unicode.category(character) is :space_separator | :dash_punctuation
}

expect parse(each("ABC123", "abc 123", " A.B.C-123")) == "ABC123"
expect parse(each("MÜ-AB 12", "mu\u{308} ab 12")) == "MÜAB12"
expect parse("O0") == "O0"
expect parse(each("", "--", "AB?123", "AB\r1", "A".repeat(max_plate_size + 1))) is none
expect parse(each("\u{301}A", "1\u{301}", "A´1")) is none
expect parse("A\u{200f}1\u{fe0f}") == "A1"
