// A small house for the tests of the rules.
import ./house { House, Stop, Tune }
import ./line { Line }
import ./notation

const yours = Line {
  sound: :giggle,
  shortest: 3,
  longest: 16,
  allowance: 16,
  first_stop: 0,
  last_stop: 2,
}

// The keys have loudness 3. The dog has loudness 4, and stays in the Hall, which is steps 8 to 15.
pub const cottage = House {
  stops: [
    Stop { name: "Path", events: [(2, :sight(:snail))] },
    Stop { name: "Hall", events: [(1, :glance)] },
    Stop { name: "Stairs", tickle: 2, events: [(4, :noise(:creak))] },
  ],
  lines: [
    yours,
    Line { ..yours, sound: :keys },
    Line { ..yours, sound: :dog, allowance: 3, first_stop: 1, last_stop: 1 },
  ],
  patience: 10,
}

pub fn tune_of(text: Str) -> Tune {
  notation.parse(cottage, text) else panic("the cottage doesn't allow that tune")
}
