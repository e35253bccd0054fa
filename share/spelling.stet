// How people's names and catalog numbers are compared, and which spellings are refused.
import unicode

// Two spellings of one name or catalog number have the same key. One that's pasted from a document
// may have invisible characters, or another kind of dash.
pub fn comparison_key(text: Str) -> Text {
  var visible = ""
  for char in text.chars {
    if is_unseen(char) { continue }
    is_dash = unicode.category(char) is :dash_punctuation or char == '\u{2212}'
    visible.push_char(if is_dash { '-' } else { char })
  }

  // This comes last, so that it joins an accent to its letter whatever was between them.
  unicode.name_key(visible)
}

expect comparison_key(" VP\u{a0}1204 a") == comparison_key("vp1204A")

fn is_unseen(char: Char) -> Bool {
  char.is_space()
    or unicode.category(char) is :control
    or unicode.is_default_ignorable(char)
    or is_drawn_blank(char)
}

// Unicode has no property for these, which it doesn't count as spaces or as ignorable.
table is_drawn_blank(char: Char) -> Bool {
  '\u{2800}'                => true  // the Braille cell that has no dots
  '\u{fff9}'..='\u{fffc}'   => true  // marks for annotations and embedded objects
  '\u{13441}'..='\u{13442}' => true  // hieroglyphic blanks
  '\u{16fe4}'               => true  // the Khitan filler
  '\u{1d159}'               => true  // the null notehead
  else                      => false
}

// Says why this can't be someone's new name, or a new catalog number, or returns none if it can.
// It isn't part of their types, since some that were saved earlier would fail it.
pub fn fault_in(text: Str) -> Text? {
  chars = text.chars.list()
  if chars.all(is_unseen) { return "Nothing in that can be seen." }
  if chars.any(sets_direction)
      or (chars.any(is_right_to_left) and chars.any(splits_right_to_left)) {
    return "That has an invisible character that changes the direction of text. Please type it afresh."
  }

  none
}

// Unicode's Bidi_Control.
fn sets_direction(char: Char) -> Bool {
  char is '\u{61c}' | '\u{200e}' | '\u{200f}' | '\u{202a}'..='\u{202e}' | '\u{2066}'..='\u{2069}'
}

// The blocks that Unicode keeps for Hebrew, Arabic and the like.
fn is_right_to_left(char: Char) -> Bool {
  Int(char) is 0x590..=0x8ff | 0xfb1d..=0xfdff | 0xfe70..=0xfefc | 0x10800..=0x10fff
    | 0x1e800..=0x1efff
}

// A blank that counts as a left-to-right letter, or as a break, swaps the words beside it.
fn splits_right_to_left(char: Char) -> Bool {
  is_unseen(char)
    and unicode.category(char) is :other_letter | :other_symbol | :control | :paragraph_separator
}
