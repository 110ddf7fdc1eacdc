// How Teddy looks for a tune that reaches Bed, in a house where his own answer doesn't.
import ./house { House, Tune, steps_per_stop }
import ./journey
import ./line { Line, Loop, Mark }

// A house can have far too many tunes to try them all, and the page waits while he looks.
const most_tries = 30000

// He begins with the tune that he has, and then tries each pattern of giggles from scratch. A snore
// never does any harm, so he puts one wherever you don't giggle.
pub fn find(house: House, known: Tune, take tries: Int = most_tries) -> Tune? {
  var tune = known
  yours = known.own().line
  tune.loops[0] = giggling(yours, known.own().marks.map(mark => mark == :giggle))
  if covered(house, tune, edit tries) is some(found) { return found }

  for edit each in tune.loops { each = Loop.silent(each.line) }
  for length in yours.shortest..=yours.longest {
    for pattern in 0..(1 << length) {
      if tries <= 0 { return none }
      tune.loops[0] = giggling(yours, List.filled_by(length, at => (pattern >> at) & 1 == 1))
      if covered(house, tune, edit tries) is some(found) { return found }
    }
  }

  none
}

fn giggling(yours: Line, giggles: [Bool]) -> Loop {
  marks = giggles.map(is_giggle => if is_giggle { Mark.giggle } else { Mark.snore })
  Loop.checked(yours, marks) else panic("your line has no room for its snores")
}

// Adds noises until every giggle is hidden, trying each way to hide the first one that's heard.
fn covered(house: House, tune: Tune, edit tries: Int) -> Tune? {
  if tries <= 0 { return none }
  tries -= 1
  beats = journey.beats(house, tune)

  // More noise can't help with either of these.
  if beats.any(beat => beat.is_burst() or beat.doubt >= house.patience) { return none }
  step = beats.find_where(beat => beat.is_giggle_heard()) else return tune
  loudness = beats[step].giggle else panic("a giggle is heard where there's none")
  for index in 1..tune.loops.size {
    each = tune.loops[index]
    is_useful = each.line.sound.loudness > loudness and each.line.serves(step / steps_per_stop)
    if each.is_full() or not is_useful { continue }
    for length in each.line.shortest..=each.line.longest {
      // A new length would move the noises that are already hiding something.
      if each.sounding() > 0 and length != each.length() { continue }
      var next = tune
      next.loops[index].resize(length)
      _ = next.loops[index].tap(step % length)
      if covered(house, next, edit tries) is some(found) { return found }
    }
  }

  none
}
