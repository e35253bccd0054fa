// Unicode's own lists say which characters are spaces, invisible or dashes.
fn characters_with(property: Str) -> List<Char> {
  ranges = unicode.property_ranges(property) else panic("Unicode has that property")
  var found = List<Char>()
  for range in ranges.chunks(2) {
    for code in range[0]..=range[1] { found.push(Char(code)) }
  }

  found
}

test "nothing that can't be seen makes a catalog number a new one" {
  chars = characters_with(each("White_Space", "Default_Ignorable_Code_Point", "Control"))
  expect not chars.is_empty()
  for char in chars {
    expect catalog_key("{char}NH-12{char}04{char}") == catalog_key("NH-1204")
  }
}

test "nor does the kind of dash" {
  minus_sign: List<Char> = ['\u{2212}']
  for char in characters_with("Dash_Punctuation") + minus_sign {
    expect catalog_key("NH{char}1204") == catalog_key("NH-1204")
  }
}

test "a letter, a digit or another mark does" {
  var keys = Set<Text>()
  marks = "abcdefghijklmnopqrstuvwxyzé0123456789-./:_,+#()"
  for char in marks.chars { expect keys.add(catalog_key("12{char}4")) }
  expect keys.add(catalog_key("124"))
}
