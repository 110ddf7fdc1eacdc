// A line is a looping instrument. These are the limits on one, and the two ways to change it.
import ./sound { Sound }

pub const shortest_loop = 3
pub const longest_loop = 16

pub type Length = Int where shortest_loop <= it <= longest_loop

// What a station does when the train calls at it.
pub type Mark = silent | noise | giggle | snore

pub data Line {
  sound: Sound,
  shortest: Length,
  longest: Length,
  // At most this many of its stations may sound.
  allowance: Size,
  // It's within earshot at these two stops, and those between them.
  first_stop: Size,
  last_stop: Size,
} where shortest <= longest

pub fn Line.is_yours(self) -> Bool { @sound == :giggle }

pub fn Line.serves(self, stop: Int) -> Bool { @first_stop <= stop <= @last_stop }

// Giggles and snores go on your own line, and noises go on the others.
fn Line.carries(self, mark: Mark) -> Bool { mark == :silent or @is_yours() == (mark != :noise) }

pub fn Line.allows(self, marks: [Mark]) -> Bool {
  @shortest <= marks.size <= @longest
    and marks.count(mark => mark != :silent) <= @allowance
    and marks.all(mark => @carries(mark))
}

// A line as someone has arranged it. No Loop is ever outside its line's limits.
pub type Loop { pub readonly line: Line, pub readonly marks: List<Mark> }
  claim @line.allows(@marks)

pub fn Loop.checked(line: Line, marks: [Mark]) -> Loop? {
  claim (result is not none) == line.allows(marks)
  claim if result is some(made) { made.line == line and made.marks == marks }

  if line.allows(marks) { Loop { line, marks } } else { none }
}

// The limits in full, so that a slip in `allows` can't loosen the claims that call it.
pub proof fn keeps_limits(arranged: Loop) {
  claim arranged.line.shortest <= arranged.marks.size <= arranged.line.longest
  claim arranged.marks.count(mark => mark != :silent) <= arranged.line.allowance
  claim every mark in arranged.marks {
    if arranged.line.sound == :giggle { mark != :noise } else { mark is :silent | :noise }
  }
}

pub fn Loop.length(self) -> Size { @marks.size }

pub fn Loop.sounding(self) -> Size { @marks.count(mark => mark != :silent) }

pub fn Loop.is_full(self) -> Bool {
  claim result == (@marks.count(mark => mark != :silent) == @line.allowance)

  @sounding() >= @line.allowance
}

// Every train leaves its first station at step 0, and moves on by one station at each step.
pub fn Loop.station_at(self, step: Size) -> Size { step % @marks.size }

pub fn Loop.mark_at(self, step: Size) -> Mark { @marks[@station_at(step)] }

table after_tap(is_yours: Bool, mark: Mark) -> Mark {
  true  | :silent => :giggle
  true  | :giggle => :snore
  false | :silent => :noise
  _     | _       => :silent
}

// Returns false if the station is silent and the line has no sounds to spare.
pub fn Loop.tap(edit self, station: Size) -> Bool {
  require station < @marks.size
  claim result == not (old @is_full() and old @marks[station] == :silent)
  claim result == (@marks[station] != old @marks[station])
  claim @line == old @line and @marks.size == old @marks.size

  // On your own line, one tap is a giggle and a second is a snore.
  claim (@marks[station] == :giggle)
    == (result and @line.sound == :giggle and old @marks[station] == :silent)
  claim (@marks[station] == :snore) == (old @marks[station] == :giggle)

  claim every other in 0..@marks.size { other == station or @marks[other] == (old @marks)[other] }

  if @is_full() and @marks[station] == :silent { return false }
  @marks[station] = after_tap(@line.is_yours(), @marks[station])
  true
}

// Adds silent stations at the end or takes stations off it, as far as the line's limits allow.
pub fn Loop.resize(edit self, wanted: Int) {
  claim @line == old @line and @marks.size == wanted.clamp(@line.shortest, @line.longest)
  claim every station, mark in @marks { mark == ((old @marks).get(station) else :silent) }

  length = wanted.clamp(@line.shortest, @line.longest)
  if length < @marks.size {
    @marks.truncate(length)
  } else {
    @marks.grow_by(length - @marks.size, :silent)
  }
}

pub fn Loop.silence(edit self) {
  claim @line == old @line and @marks.size == old @marks.size and @sounding() == 0

  @marks.fill(:silent)
}

pub fn Loop.silent(line: Line) -> Loop {
  claim result.line == line and result.marks.size == line.shortest and result.sounding() == 0

  Loop { line, marks: List.filled(line.shortest, Mark.silent) }
}

// The same loop under new limits. It takes the nearest length that they allow, and then keeps its
// lowest-numbered sounding stations, as many as may sound.
pub fn Loop.fitted_to(self, line: Line) -> Loop {
  require line.is_yours() == @line.is_yours()
  claim result.line == line and result.marks.size == @marks.size.clamp(line.shortest, line.longest)
  claim every station, mark in result.marks {
    is_kept =
      station < @marks.size and @marks[..station].count(each => each != :silent) < line.allowance
    mark == if is_kept { @marks[station] } else { :silent }
  }

  var marks = List<Mark>(), sounding = 0
  for station in 0..@marks.size.clamp(line.shortest, line.longest) {
    invariant sounding == marks.count(each => each != :silent)
    invariant sounding
      == min(@marks[..min(station, @marks.size)].count(each => each != :silent), line.allowance)

    mark: Mark = if station < @marks.size and sounding < line.allowance {
      @marks[station]
    } else {
      :silent
    }

    if mark != :silent { sounding += 1 }
    marks.push(mark)
  }

  Loop { line, marks }
}
