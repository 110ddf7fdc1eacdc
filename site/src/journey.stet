// What happens at each step of a route, given a tune. The map is drawn from these beats, the sound
// is played from them, and the ride is judged by them.
import ./house { House, Tune, steps_per_stop }
import ./sound { Loudness, Sound }

// A giggle that has built up past this bursts out, with or without a station.
pub const most_held = 16

pub data Beat {
  noises: List<Sound>,
  giggle: Loudness?,
  is_snore: Bool,
  // How much giggle has built up by this step, before any is let out.
  urge: Int,
  // How many steps it has been since a snore was heard.
  doubt: Int,
}

table giggle_loudness(urge: Int) -> Loudness {
  ..=4    => 1
  5..=8   => 2
  9..=12  => 3
  13..=16 => 4
  else    => 5
}

// The loudest noise on this step, if there's a giggle for it to hide.
pub fn Beat.cover(self) -> Sound? {
  // A giggle is hidden exactly when something louder lands on its step.
  claim (result is not none)
    == (@giggle is some(giggle) and any noise in @noises { noise.loudness > giggle })
  claim if result is some(noise) { @noises.has(noise) and noise.loudness > (@giggle else 5) }
  claim if result is some(noise) {
    every other in @noises { other.loudness <= noise.loudness }
  }

  giggle = try @giggle
  loudest = try @noises.max_by(noise => noise.loudness)
  if loudest.loudness > giggle { loudest } else { none }
}

pub fn Beat.is_giggle_heard(self) -> Bool {
  claim result == (@giggle is some(giggle) and every noise in @noises { noise.loudness <= giggle })

  @giggle is not none and @cover() is none
}

pub fn Beat.is_snore_heard(self) -> Bool { @is_snore and @noises.is_empty() }

pub fn Beat.is_burst(self) -> Bool {
  claim result == (@urge > 16)

  @urge > most_held
}

// How much giggle is carried on to the next step.
pub fn Beat.held(self) -> Int {
  if @giggle is none { @urge } else { 0 }
}

spec fn is_marked(house: House, tune: Tune, step: Size, sound: Sound) -> Bool {
  house.event_at(step) == some(:noise(sound)) or any each in tune.loops {
    each.line.sound == sound
      and each.marks[step % each.marks.size] == :noise
      and each.line.first_stop <= step / steps_per_stop <= each.line.last_stop
  }
}

fn noises_at(house: House, tune: Tune, step: Size) -> List<Sound> {
  claim every sound: Sound { result.has(sound) == is_marked(house, tune, step, sound) }

  var noises = List<Sound>()
  for each in tune.loops {
    if each.mark_at(step) == :noise and each.line.serves(step / steps_per_stop) {
      noises.push(each.line.sound)
    }
  }

  if house.event_at(step) is some(:noise(sound)) { noises.push(sound) }
  noises
}

fn beat_at(house: House, tune: Tune, step: Size, held: Int, doubt: Int) -> Beat {
  noises = noises_at(house, tune, step)
  mark = tune.own().mark_at(step)
  urge = held + house.stop_at(step).tickle
  giggle: Loudness? = if mark == :giggle or urge > most_held { giggle_loudness(urge) } else { none }
  is_snore = mark == :snore and giggle is none
  is_reassuring = is_snore and noises.is_empty()
  Beat { noises, giggle, is_snore, urge, doubt: if is_reassuring { 0 } else { doubt + 1 } }
}

pub fn beats(house: House, tune: Tune) -> List<Beat> {
  claim never panics
  claim terminates
  claim result.size == house.steps()

  // The noises on a step are just those that are marked there.
  claim every step, beat in result {
    every sound: Sound {
      beat.noises.has(sound) == is_marked(house, tune, step, sound)
    }
  }

  // You giggle and snore where your line says so, except that a burst can't be helped.
  spec yours = tune.loops[0].marks
  claim every step, beat in result {
    (beat.giggle is not none) == (yours[step % yours.size] == :giggle or beat.is_burst())
      and beat.is_snore == (yours[step % yours.size] == :snore and not beat.is_burst())
  }

  // Giggles build up, and none goes away without being let out.
  claim every step, beat in result {
    beat.urge
      == house.stops[step / steps_per_stop].tickle
        + (if step > 0 and result[step - 1].giggle is none { result[step - 1].urge } else { 0 })
  }

  // Every 4 that has built up adds 1 to a giggle's loudness. In free play none builds up at all.
  claim every beat in result {
    if beat.giggle is some(loudness) and beat.urge <= 16 {
      4 * (loudness - 1) < max(beat.urge, 1) <= 4 * loudness
    }
  }

  // Past 16 it bursts out at loudness 5, which nothing hides.
  claim every beat in result {
    if beat.urge > 16 { beat.giggle == 5 and beat.is_giggle_heard() }
  }

  // Doubt grows at every step, and only a snore in the quiet clears it.
  claim every step, beat in result {
    beat.doubt
      == if beat.is_snore and beat.noises.is_empty() {
        0
      } else if step == 0 {
        1
      } else {
        result[step - 1].doubt + 1
      }
  }

  // A snore that the map shows as heard is never one that the grown-up missed, or the reverse.
  claim every beat in result {
    beat.doubt >= 0 and beat.is_snore_heard() == (beat.doubt == 0)
  }

  var found = List<Beat>()
  for step in 0..house.steps() {
    (held, doubt) = if found.last() is some(last) { (last.held(), last.doubt) } else { (0, 0) }
    found.push(beat_at(house, tune, step, held, doubt))
  }

  found
}
