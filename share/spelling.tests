// Unicode's own lists say which characters are spaces, invisible or dashes.
fn characters_with(property: Str) -> List<Char> {
  ranges = unicode.property_ranges(property) else panic("Unicode has that property")
  var found = List<Char>()
  for range in ranges.chunks(2) {
    for code in range[0]..=range[1] { found.push(Char(code)) }
  }

  found
}

// Beyond Unicode's lists, these have the others that Chromium drew with no ink when each character
// was tried, and those whose names say that they're blank.
fn unseen_characters() -> List<Char> {
  listed = ["White_Space", "Default_Ignorable_Code_Point", "Control"].flat_map(characters_with)
  listed
    + "\u{2800}\u{fff9}\u{fffa}\u{fffb}\u{fffc}\u{13441}\u{13442}\u{16fe4}\u{1d159}".chars.list()
}

const names: List<Text> = [
  "Zoë",
  "Nguyễn",
  "نور علي",
  "نیک\u{200c}نام",
  "שרה",
  "李娜",
  "민준",
  "अंजलि",
  "⠁⠝⠝",
]

test "nothing that can't be seen makes a name or a number a new one, wherever it's put" {
  text = each(names + ["NH-1204"])
  for char in unseen_characters() {
    // This also puts it between a letter and its accent.
    spread = unicode.nfd(text).chars.list().map(it => "{char}{it}").join("")
    expect comparison_key("{spread}{char}") == comparison_key(text)
  }
}

test "a name in any alphabet is accepted, but not one that's only of what can't be seen" {
  for name in names { expect fault_in(name) is none }
  for char in unseen_characters() { expect fault_in("{char} {char}") is not none }
}

test "of all that can't be seen, a Latin name is only refused for what sets a direction" {
  controls = characters_with("Bidi_Control")
  expect controls.size == 12
  for char in unseen_characters() + controls {
    expect (fault_in("An{char}n") is not none) == controls.has(char)
  }
}

test "a blank can't swap the words of a name that's written from right to left" {
  for blank in "\u{2800}\u{3164}\u{115f}\u{1160}\u{ffa0}\u{13441}\u{1d159}\u{2029}\t".chars {
    for script in ["Arabic", "Hebrew", "Syriac", "Thaana", "Nko", "Adlam", "Hanifi_Rohingya"] {
      for letter in characters_with(script).filter(unicode.is_letter) {
        expect fault_in("{letter}{blank}{letter}") is not none
      }
    }
  }
}

test "the kind of dash doesn't make a catalog number a new one" {
  minus_sign: List<Char> = ['\u{2212}']
  for char in characters_with("Dash_Punctuation") + minus_sign {
    expect comparison_key("NH{char}1204") == comparison_key("NH-1204")
  }
}

test "adding a letter, a digit or a visible mark makes a catalog number a new one" {
  var keys = Set<Text>()
  marks = "abcdefghijklmnopqrstuvwxyzé0123456789-./:_,+#()"
  for char in marks.chars { expect keys.add(comparison_key("12{char}4")) }
  expect keys.add(comparison_key("124"))
}
