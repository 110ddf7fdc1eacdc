// Turns a beat into notes. The map decides which sounds there are, and this only tunes them.
import ./house { House, Tune, steps_per_stop }
import ./journey { Beat }
import ./sound { Loudness, Sound }

// `pitch` is in semitones, from the sound's own keynote.
pub data Note { sound: Sound, loudness: Loudness, pitch: Int, is_muffled: Bool }

// Each stop has a chord. They're counted back from Bed, so that every route leads home to it.
table chord(stops_to_go: Int) -> [Int; 4] {
  1           => [-5, -1, 2, 5]
  2           => [-4, 0, 3, 7]
  3 or 5 or 7 => [5, 8, 0, 3]
  else        => [0, 3, 7, 10]
}

// A station keeps its place in the chord, so a loop is a riff that follows the changes.
fn pitch_of(sound: Sound, house: House, tune: Tune, step: Size) -> Int {
  station = tune.loops.first_where(each => each.line.sound == sound)?.station_at(step) else 0
  is_bass = sound is :footsteps | :washer
  chord(house.stops.size - step / steps_per_stop)[
    if is_bass { station / 2 % 2 * 2 } else { station % 4 }
  ]
}

pub fn notes(house: House, tune: Tune, step: Size, beat: Beat, is_eye_open: Bool) -> List<Note> {
  claim never panics

  // Each thing on the beat is played once, at its own loudness, and nothing else is played.
  claim result.map(note => (note.sound, note.loudness)) == heard_on(beat)
  claim every note in result { note.is_muffled == not is_eye_open }

  var parts = beat.noises.map(noise => (noise, noise.loudness))
  if beat.giggle is some(loudness) { parts.push((:giggle, loudness)) }
  if beat.is_snore { parts.push((:snore, Sound.snore.loudness)) }
  parts.map(((sound, loudness)) => {
    Note { sound, loudness, pitch: pitch_of(sound, house, tune, step), is_muffled: not is_eye_open }
  })
}

spec fn heard_on(beat: Beat) -> [(Sound, Loudness)] {
  beat.noises.map(noise => (noise, noise.loudness))
    + (if beat.giggle is some(loudness) { [(Sound.giggle, loudness)] } else { [] })
    + (if beat.is_snore { [(Sound.snore, Sound.snore.loudness)] } else { [] })
}

// Steps are long and short by turns, which is what makes the groove shuffle.
pub fn step_time(average: Duration, step: Int) -> Duration {
  average * (if step % 2 == 0 { 6 } else { 4 }) / 5
}
