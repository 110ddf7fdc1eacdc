// Teddy knows one answer to each puzzle, and gives it away a line at a time.
import widgets/toasts
import ./desk
import ./house { Tune }
import ./ride
import ./wary

live answer: Tune? = if wary.is_on { wary.answer } else { desk.lodging?.answer() }

// Wary or not, the puzzle that's on the map can be solved, by the tune that Teddy gives away.
tested claim if desk.is_puzzle {
  @answer is some(known) and desk.house.accepts(known) and ride.reaches_bed(desk.house, known)
}

// He sets the first line that you haven't got.
pub fn ask() {
  for index, known in (@answer else return).loops {
    if known == desk.tune.loops[index] { continue }
    desk.settle_loop(index, known)
    name = if known.line.is_yours() { "your own" } else { "the {known.line.sound.label}" }
    return toasts.show("Teddy has rearranged {name} line.", duration: 3s)
  }
}
