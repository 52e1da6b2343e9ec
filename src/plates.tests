// Leaves out the code points that aren't assigned, or are for private use.
fn characters() -> List<Char> {
  var found = List<Char>()
  for code in 0..=0x10_ffff {
    character = Char.of(u32(code)) else continue
    if unicode.category(character) is not :unassigned | :private_use { found.push(character) }
  }

  found
}

// How plates were read when the first layout was saved. This mustn't change with `parse`.
fn first_spelling(text: Str) -> Plate? {
  var plate = "", follows_letter = false
  for character in unicode.upper(unicode.lower(unicode.nfkd(text))).chars {
    if unicode.is_default_ignorable(character) { continue }

    kind = unicode.category(character).label
    follows_letter = kind.starts_with("L") or (follows_letter and kind is "Mn" | "Mc")
    if follows_letter or kind == "Nd" {
      plate.push_char(character)
    } else if kind is not "Zs" | "Pd" and character is not '.' | '·' | '•' | '・' {
      return none
    }
  }

  Plate.of(unicode.nfc(plate))
}

fn check_spellings(text: Str) {
  // Saved plates aren't respelled, so a camera has to go on finding them.
  if first_spelling(text) is some(saved) { expect parse(text) == saved }

  plate = parse(text) else return

  // Staff and the office send a plate back as the gate listed it.
  expect parse(plate) == plate

  // Unless the marks are put in order first, `upper` can move an accent to a Greek subscript iota.
  upper = unicode.nfc(unicode.upper(unicode.nfd(text)))
  for spelling in [unicode.lower(text), upper, unicode.nfd(text)] {
    expect parse(spelling) == plate
  }
}

test "a plate with any character is the same as it's listed, and in either case" {
  set_time_limit(120s)
  for character in characters() { check_spellings("A{character}1") }
}

test "so is one whose characters combine, or are kept apart by a separator" {
  pieces: List<Text> = [
    "",
    "a",
    "º",
    "ẞ",
    "ΐ",
    "ᄀ",
    "ᅡ",
    "\u{301}",
    "\u{345}",
    "-",
    "\u{200d}",
    "=",
    "\u{338}",
    "´",
    "℃",
    "™",
  ]
  for first in pieces {
    for second in pieces {
      for third in pieces { check_spellings("{first}{second}{third}") }
    }
  }
}

test "every script's letters, marks and digits count, and no space or dash does" {
  set_time_limit(120s)
  for character in characters() {
    // Some of these stand for a phrase or for punctuation, and the others can't be seen.
    if unicode.nfkd("{character}") != unicode.nfd("{character}") { continue }
    if unicode.is_default_ignorable(character) { continue }

    plate = parse("A{character}1")
    match unicode.category(character).label {
      "Lu" | "Ll" | "Lt" | "Lm" | "Lo" | "Mn" | "Mc" | "Nd" =>
        expect plate is some(it) and it != "A1"
      "Zs" | "Pd" => expect plate == "A1"
      else => expect plate is none or plate == "A1"
    }
  }
}

test "no symbol or punctuation counts, unless it's a form of the six or has always been letters" {
  set_time_limit(120s)
  for character in characters() {
    if unicode.category(character).label[0] is not 'P' | 'S' { continue }

    text = "A{character}1"
    if ["?", "*", "\u{fffd}", "#", "@", ","].any(sign => unicode.nfkc(text).contains(sign)) {
      expect parse(text) is none
    } else {
      expect parse(text) == (first_spelling(text) else "A1")
    }
  }
}

test "a plate has up to 96 bytes in any script, and what doesn't count takes none of them" {
  letter = each("A", "Ü", "ก", "ঢ", "𠮷")
  padded = "{unicode.nfd(letter)}{each("", "-", "♥")}".repeat(96 / letter.size)
  expect parse(padded)?.size == 96
  expect parse("{padded}1") is none
}
