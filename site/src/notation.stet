// A tune as text, such as "googoz-xoo". Each station is a letter, and a dash comes between loops.
import ./house { House, Tune }
import ./line { Line, Loop, Mark }

table letter(mark: Mark) -> Str {
  :silent => "o"
  :noise  => "x"
  :giggle => "g"
  :snore  => "z"
}

table mark_for(byte: u8) -> Mark? {
  'o'  => :silent
  'x'  => :noise
  'g'  => :giggle
  'z'  => :snore
  else => none
}

pub fn write(tune: Tune) -> Text {
  tune.loops.map(each => each.marks.map(mark => letter(mark)).join("")).join("-")
}

fn parse_loop(line: Line, letters: Str) -> Loop? {
  var marks = List<Mark>()
  for byte in letters.bytes { marks.push(try mark_for(byte)) }
  Loop.checked(line, marks)
}

// The text may come from a link or from storage, so it can't be trusted to keep the house's limits.
pub fn parse(house: House, text: Str) -> Tune? {
  claim if result is some(tune) { house.accepts(tune) }

  parts = text.split('-').list()
  if parts.size != house.lines.size or parts.is_empty() { return none }
  var loops = List<Loop>()
  for index, line in house.lines { loops.push(try parse_loop(line, parts[index])) }
  Tune { loops }
}
