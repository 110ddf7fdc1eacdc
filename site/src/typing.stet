// Which of a list's options someone means by the keys that they've typed in it.
import text_search { fold }

// A whole name is that option, even "1" or "11". Otherwise it's as in a browser: one letter, or the
// same one again, goes on to the next name that starts with it, and several are a name's beginning.
pub fn option_for(typed: Str, options: [Text], selected: Size) -> Size? {
  require selected < options.size

  names = options.map(option => fold(option))
  letters = fold(typed)
  if first_from(selected, names, name => name == letters) is some(whole) { return whole }
  initial = "{try letters.chars.list().first()}"
  if letters == initial.repeat(letters.char_count()) {
    first_from(selected + 1, names, name => name.starts_with(initial))
  } else {
    first_from(selected, names, name => name.starts_with(letters))
  }
}

// This goes round from the last name to the first.
fn first_from(start: Size, names: [Text], is_wanted: fn(Str) -> Bool) -> Size? {
  for index in start..start + names.size {
    if is_wanted(names[index % names.size]) { return index % names.size }
  }

  none
}

const stops: List<Text> = ["Top Step", "Top", "Toy Box", "Éclair", "Top"]

test option_for {
  "1", ["10", "1", "11"], 1  => 1
  "11", ["1", "10", "11"], 0 => 2
  "17", ["1", "10", "11"], 0 => none
  "t", stops, 0              => 1
  "tt", stops, 4             => 0
  "TO", stops, 2             => 2
  "top", stops, 0            => 1
  "top", stops, 4            => 4
  "top ", stops, 4           => 0
  "ec", stops, 0             => 3
}
