// The builder changes a line's limits one at a time.
import ./line { Line }
import ./sound { Sound }

pub type End = low | high

pub type Limit = noise(Sound) | stop(End, Size) | length(End, Int) | allowance(Size)

// Moving one end of a range past the other takes that along too.
fn moved(low: Int, high: Int, end: End, to: Int) -> (Int, Int) {
  match end {
    :low => (to, max(high, to))
    :high => (min(low, to), to)
  }
}

pub fn with_limit(line: Line, limit: Limit) -> Line {
  match limit {
    :noise(sound) => Line { ..line, sound }
    :stop(end, to) => {
      (first_stop, last_stop) = moved(line.first_stop, line.last_stop, end, to)
      Line { ..line, first_stop, last_stop }
    }
    :length(end, to) => {
      (shortest, longest) = moved(line.shortest, line.longest, end, to)
      Line { ..line, shortest, longest }
    }
    :allowance(allowance) => Line { ..line, allowance }
  }
}

test moved {
  4, 8, :low, 6  => (6, 8)
  4, 8, :low, 10 => (10, 10)
  4, 8, :high, 6 => (4, 6)
  4, 8, :high, 3 => (3, 3)
}
