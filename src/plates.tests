// Leaves out the code points that aren't assigned, or are for private use.
fn characters() -> List<Char> {
  var found = List<Char>()
  for code in 0..=0x10_ffff {
    character = Char.of(u32(code)) else continue
    if unicode.category(character) is not :unassigned | :private_use { found.push(character) }
  }

  found
}

fn check_spellings(text: Str) {
  plate = parse(text) else return

  // Staff and the office send a plate back as the gate listed it.
  expect parse(plate) == plate

  // Unless the marks are put in order first, `upper` can move an accent to a Greek subscript iota.
  upper = unicode.nfc(unicode.upper(unicode.nfd(text)))
  for spelling in [unicode.lower(text), upper, unicode.nfd(text)] {
    expect parse(spelling) == plate
  }
}

test "a plate with any character is the same as it's listed, and in either case" {
  set_time_limit(120s)
  for character in characters() { check_spellings("A{character}1") }
}

test "so is one whose characters combine, or are kept apart by a separator" {
  pieces: List<Text> = ["", "a", "º", "ẞ", "ΐ", "ᄀ", "ᅡ", "\u{301}", "\u{345}", "-", "\u{200d}"]
  for first in pieces {
    for second in pieces {
      for third in pieces { check_spellings("{first}{second}{third}") }
    }
  }
}

test "every script's letters, marks and digits count, and no space or dash does" {
  set_time_limit(120s)
  for character in characters() {
    // Some of these stand for a phrase or for punctuation, and the others can't be seen.
    if unicode.nfkd("{character}") != unicode.nfd("{character}") { continue }
    if unicode.is_default_ignorable(character) { continue }

    plate = parse("A{character}1")
    match unicode.category(character).label {
      "Lu" | "Ll" | "Lt" | "Lm" | "Lo" | "Mn" | "Mc" | "Nd" =>
        expect plate is some(it) and it != "A1"
      "Zs" | "Pd" => expect plate == "A1"
      else => expect plate is none or plate == "A1"
    }
  }
}
