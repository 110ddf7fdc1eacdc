// How wide a stop's name is drawn. The browser stretches or squeezes it to just that, so it stays
// on its sign in any font and language.
import unicode

// This is for bold letters of 18 units.
table ascii_width(letter: u8) -> F64 {
  ' ' or 'i' or 'j' or 'l' or 'I' or '.' or ',' or '\'' or '!' or ':' or '/' => 5.0
  'f' or 'r' or 't' or '-' or '(' or ')' => 6.3
  'm' or 'w' or 'M' or 'W' or '@' or '%' => 15.5
  'A'..='Z' or '&'                       => 12.6
  else                                   => 10.4
}

fn character_width(character: Str) -> F64 {
  if character[0] < 0x80 { return ascii_width(character[0]) }
  if unicode.display_width(character) > 1 { 19.0 } else { 10.6 }
}

pub fn width_of(name: Str, most: F64) -> F64 {
  var width = 0.0
  for character in unicode.graphemes(name) { width += character_width(character) }
  min(width, most)
}

expect width_of("Zoe\u{308}", 180.0) == width_of("Zoe", 180.0)
expect width_of("玄関", 180.0) == 38.0
expect width_of("W".repeat(16), 180.0) == 180.0
