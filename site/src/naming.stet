// What a built house, or one of its stops, may be called.
import unicode

pub const longest_name = 16

// The last of these is Braille's empty cell, which Unicode counts as a symbol.
fn is_unseen(letter: Char) -> Bool {
  letter.is_space()
    or unicode.is_default_ignorable(letter)
    or letter is '\u{0}'..='\u{1f}' | '\u{7f}'..='\u{9f}' | '\u{2800}'
}

fn is_blank(text: Str) -> Bool {
  for letter in text.chars {
    if not is_unseen(letter) { return false }
  }

  true
}

// A character is what a reader sees as one, however many bytes or code points it takes.
pub fn is_name(text: Str) -> Bool {
  not is_blank(text) and unicode.grapheme_count(text) <= longest_name
}

test "a name has up to 16 characters, in any language" {
  character = each("W", "ë", "e\u{308}", "家", "ب", "कि", "👨‍👩‍👧", "🇬🇧")
  expect is_name(character) and is_name(character.repeat(16))
  expect not is_name(character.repeat(17))
}

test "a name that shows nothing is blank" {
  expect not is_name(each("", "  ", "\u{a0}", "\u{3000}", "\u{200b}", "\u{3164}", "\u{7}\n"))
}
