// A tune as text, such as "googoz-xoo". Each station is a letter, and a dash comes between loops.
import ./house { House, Tune }
import ./line { Line, Loop, Mark }

table letter(mark: Mark) -> Str {
  :silent => "o"
  :noise  => "x"
  :giggle => "g"
  :snore  => "z"
}

table mark_for(byte: u8) -> Mark? {
  'o'  => :silent
  'x'  => :noise
  'g'  => :giggle
  'z'  => :snore
  else => none
}

spec fn spells(letters: [u8], marks: [Mark]) -> Bool {
  letters.size == marks.size and every at, mark in marks { mark_for(letters[at]) == mark }
}

// The text has a part for each loop, and each part has the letter for each of that loop's stations.
pub spec fn stands_for(text: Str, tune: Tune) -> Bool {
  parts = text.parts('-')
  parts.size == tune.loops.size and every at, each in tune.loops { spells(parts[at], each.marks) }
}

fn write_loop(marks: [Mark]) -> Text {
  claim spells(result, marks) and not result.has('-') and not result.has('/')

  marks.map(mark => letter(mark)).join("")
}

pub fn write(tune: Tune) -> Text {
  claim stands_for(result, tune)
  claim not result.has('/')

  tune.loops.map(each => write_loop(each.marks)).join("-")
}

fn parse_loop(line: Line, letters: Str) -> Loop? {
  claim every meant: Loop {
    if meant.line == line and spells(letters, meant.marks) { result == meant }
  }

  var marks = List<Mark>()
  for byte in letters.bytes { marks.push(try mark_for(byte)) }
  Loop.checked(line, marks)
}

// The text may come from a link or from storage, so it can't be trusted to keep the house's limits.
pub fn parse(house: House, text: Str) -> Tune? {
  claim if result is some(tune) { house.accepts(tune) }
  claim every meant: Tune {
    if house.accepts(meant) and stands_for(text, meant) { result == meant }
  }

  parts = text.split('-').list()
  if parts.size != house.lines.size or parts.is_empty() { return none }
  var loops = List<Loop>()
  for index, line in house.lines { loops.push(try parse_loop(line, parts[index])) }
  Tune { loops }
}
