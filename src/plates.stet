// License plates, in the one spelling that the gate compares.
import unicode

const max_plate_size = 96

pub type Plate = Text where 1 <= it.size <= max_plate_size

// A camera and a clerk seldom spell a plate the same way, so case, spaces, punctuation and symbols
// don't count. Look-alikes such as O and 0 stay apart, since they may be two people's plates.
pub fn parse(text: Str) -> Plate? {
  var plate = "", base = ' '
  for character in capitals(with_simple_symbols(text)).chars {
    if unicode.is_default_ignorable(character) { continue }

    // A mark is part of the letter or the symbol before it, as in Ü or ≠.
    if not is_mark(character) {
      base = character
    } else if not unicode.is_letter(base) and not is_symbol(base) {
      return none
    }

    if unicode.is_letter(base) or unicode.is_digit(base) {
      plate.push_char(character)
    } else if not is_separator(base) {
      return none
    }
  }

  Plate.of(unicode.nfc(plate))
}

// Taking ℃ or ´ apart would leave a C or a stray accent, so a + takes its place. Symbols that are
// only a way to write letters, such as Ⓐ, № and ㏂, are read as those.
fn with_simple_symbols(text: Str) -> Text {
  if text.is_ascii() { return text }

  var simple = ""
  for character in text.chars {
    simple.push_char(if is_compound_symbol(character) { '+' } else { character })
  }

  simple
}

fn is_compound_symbol(character: Char) -> Bool {
  if not unicode.is_punctuation_or_symbol(character) { return false }

  parts = unicode.nfkd("{character}").char_list()
  is_lettering = parts.all(
    part => unicode.is_letter(part) or unicode.is_digit(part) or is_mark(part) or part == '.'
  )
  parts.size > 1 and not is_lettering and not parts.any(is_reserved)
}

// Characters are taken apart first, since º holds a small o, and lowered, since ẞ has to match ß.
fn capitals(text: Str) -> Text { unicode.upper(unicode.lower(unicode.nfkd(text))) }

// An accent, or a vowel sign in a script such as Thai.
fn is_mark(character: Char) -> Bool {
  unicode.category(character) is :nonspacing_mark | :spacing_mark
}

fn is_symbol(character: Char) -> Bool { unicode.category(character).label.starts_with("S") }

fn is_separator(character: Char) -> Bool {
  unicode.category(character) is :space_separator
    or (unicode.is_punctuation_or_symbol(character) and not is_reserved(character))
}

// The first three stand for something that wasn't read, and the protocol uses the others.
fn is_reserved(character: Char) -> Bool { character is '?' | '*' | '\u{fffd}' | '#' | '@' | ',' }

expect parse(each("ABC123", "abc 123", " A.B.C-123")) == "ABC123"
expect parse(each("MÜ-AB 12", "mu\u{308} ab 12")) == "MÜAB12"
expect parse("O0") == "O0"
expect parse(each("", "--", "AB?123", "AB\r1", "A".repeat(max_plate_size + 1))) is none
expect parse(each("\u{301}A", "1\u{301}", "A-\u{301}", "A？1", "A1，B2")) is none
expect parse(each("A´1", "A℃1", "A=\u{338}1")) == "A1"
expect parse("Ⓐ™ №1") == "ATMNO1"
expect parse("A\u{200f}1\u{fe0f}") == "A1"
