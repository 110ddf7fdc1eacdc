import ./journey
import ./level { Level, answer, house_of }
import ./meter { decibels }
import ./score
import ./sound { Sound }

fn peak(rendered: Wave) -> F64 {
  var most = 0.0
  for sample in rendered.samples { most = max(most, sample.abs()) }
  most
}

test "a steady sine's volume is its root mean square" {
  expect 0.69 < tone(:sine, 0.2, _ => 1000.0).volume() < 0.71
}

// The chords reach from 5 semitones below the keynote to 10 above it.
test "every sound is finite, doesn't clip, and begins and ends without a click" {
  sound = Sound.all[each(0..Sound.all.size)]
  rendered = render(Note {
    sound,
    loudness: sound.loudness,
    pitch: each(-5, 10),
    is_muffled: each(true, false),
  })

  expect rendered.samples.all(sample => sample.is_finite())
  expect 0.03 < peak(rendered) < 0.9
  expect rendered.samples[0].abs() < 0.003 and (rendered.samples.last() else 1.0).abs() < 0.003
}

// The lower a sound is, the more it's turned up to reach its volume.
test "no sound clips at any pitch between those" {
  sound = Sound.all[each(0..Sound.all.size)]
  loudness = if sound == :giggle { 5 } else { sound.loudness }
  is_muffled = each(true, false)
  for pitch in -5..=10 {
    expect peak(render(Note { sound, loudness, pitch, is_muffled })) < 0.9
  }
}

test "a noise really is louder than the biggest giggle that it hides" {
  sound = Sound.all[each(2..Sound.all.size)]
  is_muffled = each(true, false)
  noise = render(Note { sound, loudness: sound.loudness, pitch: 0, is_muffled })
  hidden = render(Note { sound: :giggle, loudness: sound.loudness - 1, pitch: 0, is_muffled })
  expect noise.volume() > 1.35 * hidden.volume()
}

// The quietest and the loudest that a sound is, over all the pitches of the chords.
fn range_of(sound: Sound, loudness: Loudness, is_muffled: Bool) -> (F64, F64) {
  var least = 1000.0, most = -1000.0
  for pitch in -5..=10 {
    measured = decibels(render(Note { sound, loudness, pitch, is_muffled }))
    least = min(least, measured)
    most = max(most, measured)
  }

  (least, most)
}

test "at any two pitches, a noise is at least 2 dB louder than any giggle that it can hide" {
  set_time_limit(120s)
  is_muffled = each(true, false)
  giggles = List.filled_by(4, index => range_of(:giggle, index + 1, is_muffled).1)
  for sound in Sound.all {
    quietest = range_of(sound, sound.loudness, is_muffled).0
    for index, hidden in giggles[..sound.loudness - 1] {
      expect (sound, index + 1, quietest >= hidden + 2.0) == (sound, index + 1, true)
    }
  }
}

// This takes in the fifth step of Hanging Socks at the Cousins', and the third of the Wrong Room.
test "each of the 80 giggles in Teddy's answers is quieter than a noise on its step" {
  set_time_limit(120s)
  var giggles = 0, audible = List<(Level, Int)>()
  for level in Level.all {
    (house, tune) = (house_of(level), answer(level))
    for step, beat in journey.beats(house, tune) {
      notes = score.notes(house, tune, step, beat, false)
      laugh = decibels(render(notes.first_where(note => note.sound == :giggle) else continue))
      giggles += 1
      if not notes.any(note => decibels(render(note)) > laugh) { audible.push((level, step)) }
    }
  }

  expect (giggles, audible) == (80, [])
}

test "muffling takes the treble out of every sound" {
  sound = Sound.all[each(0..Sound.all.size)]
  clear = Note { sound, loudness: sound.loudness, pitch: 0, is_muffled: false }
  expect treble(Note { ..clear, is_muffled: true }) < 0.5 * treble(clear)
}

fn treble(note: Note) -> F64 {
  render(note).filtered(:high, 0.7, _ => 2500.0).filtered(:high, 0.7, _ => 2500.0).volume()
}
