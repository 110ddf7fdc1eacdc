// How each sound is made. Everything is tuned to A.
import math { tau }
import ./score { Note }
import ./sound { Loudness }
import ./wave { Wave, hiss, ping, tone }

// Each step of loudness is about 3 dB. Much more, and the washing machine's bass would clip.
table volume_for(loudness: Loudness) -> F64 {
  1    => 0.018
  2    => 0.0255
  3    => 0.036
  4    => 0.051
  else => 0.072
}

// The volume is set last, so what's louder on the map is louder to hear, muffled or not.
pub fn render(note: Note) -> Wave {
  clear = voice(note)
  heard = if note.is_muffled { clear.filtered(:low, 0.7, _ => 480.0) } else { clear }
  gain = volume_for(note.loudness) * (if note.is_muffled { 0.7 } else { 1.0 }) / heard.volume()
  heard.shaped(_ => gain)
}

fn voice(note: Note) -> Wave {
  pitch = 220.0 * (2.0).pow(F64(note.pitch) / 12.0)
  match note.sound {
    :giggle => giggle(2.0 * pitch, note.loudness)
    :snore => snore(pitch / 4.0)
    :clock => clock(4.0 * pitch)
    :tap => drip(2.0 * pitch)
    :footsteps => footstep(pitch / 2.0)
    :keys => keys(4.0 * pitch)
    :cat => mew(2.0 * pitch)
    :dog => woof(pitch)
    :pipes => clank(pitch)
    :washer => churn(pitch / 2.0)
    :creak => creak()
    :door => slam()
    :bell => bell(4.0 * pitch)
  }
}

// A buzz through the two resonances of a mouth.
fn vowel(buzz: Wave, first: F64, second: F64) -> Wave {
  buzz.filtered(:band, 3.0, _ => first).plus(buzz.filtered(:band, 6.0, _ => second), gain: 0.7)
}

// A bigger giggle has more syllables, each a little lower, and opens from "hee" to "ha".
fn giggle(pitch: F64, loudness: Loudness) -> Wave {
  var laugh = Wave { samples: [] }
  for syllable in 0..2 + loudness / 2 {
    top = pitch * (1.19 - 0.07 * F64(syllable))
    buzz = tone(:saw, 0.07, time => top * (1.0 - 2.0 * time)).breathed()
    breathy = hiss(0.04).breathed().plus(buzz, gain: 2.0, at: 0.015)
    spoken = vowel(breathy, 450.0 + 130.0 * F64(loudness), 3300.0 - 330.0 * F64(loudness))
    laugh = laugh.plus(spoken, gain: 1.0 - 0.17 * F64(syllable), at: 0.1 * F64(syllable))
  }

  laugh
}

// The snore of someone who has only seen it done in cartoons: a rattle, and then a whistle.
fn snore(pitch: F64) -> Wave {
  rattle = tone(:saw, 0.3, time => pitch * (0.85 + 0.5 * time)).plus(hiss(0.3), gain: 0.25)
  whistle = tone(:sine, 0.24, time => pitch * (24.0 - 32.0 * time)).breathed()
  vowel(rattle, 420.0, 1250.0).breathed().plus(whistle, gain: 0.06, at: 0.28)
}

fn clock(pitch: F64) -> Wave {
  ping(pitch, 0.11).plus(ping(2.7 * pitch, 0.05), gain: 0.6).plus(hiss(0.012).struck(), gain: 0.5)
}

fn drip(pitch: F64) -> Wave {
  drop = tone(:sine, 0.2, time => pitch * (2.0 - (-55.0 * time).exp())).struck()
  drop.plus(drop, gain: 0.2, at: 0.13).plus(ping(7.0 * pitch, 0.03), gain: 0.3)
}

// Tiptoe, like a plucked double bass, with the scuff of a sole.
fn footstep(pitch: F64) -> Wave {
  string =
    tone(:saw, 0.3, _ => pitch).filtered(:low, 1.2, time => 280.0 + 1500.0 * (-28.0 * time).exp())
  heel = tone(:sine, 0.11, time => 55.0 + 110.0 * (-45.0 * time).exp()).struck()
  scuff = hiss(0.1).filtered(:band, 0.9, _ => 2600.0).struck(attack: 0.01)
  string.struck().plus(heel, gain: 0.8).plus(scuff, gain: 0.5)
}

fn keys(pitch: F64) -> Wave {
  var bunch = ping(pitch, 0.28)
  for index, ratio in [3.0, 4.76, 6.2, 4.0, 7.4, 5.43] {
    bunch = bunch.plus(ping(ratio * pitch, 0.14), gain: 0.55, at: 0.014 * F64(index))
  }

  bunch.plus(hiss(0.13).filtered(:high, 0.8, _ => 6500.0).struck(), gain: 0.9)
}

fn mew(pitch: F64) -> Wave {
  tone(:saw, 0.32, time => pitch * (0.88 + 0.14 * (time * 9.0).sin()))
    .filtered(:band, 2.5, time => 750.0 + 1300.0 * (time * 9.8).sin())
    .breathed()
}

fn woof(pitch: F64) -> Wave {
  throat = tone(:saw, 0.24, time => pitch * (0.7 + 0.33 * (0.7 + time * 15.0).sin()))
  gruff = throat.plus(hiss(0.24), gain: 0.5).shaped(time => 1.0 + 0.4 * (time * tau * 70.0).sin())
  vowel(gruff, 480.0, 1150.0)
    .plus(gruff.filtered(:low, 0.8, _ => 320.0), gain: 0.4)
    .struck(attack: 0.02)
}

// These are the overtones of a struck metal tube.
fn clank(pitch: F64) -> Wave {
  ping(pitch, 0.6)
    .plus(ping(2.76 * pitch, 0.35), gain: 0.6)
    .plus(ping(5.4 * pitch, 0.2), gain: 0.4)
    .plus(ping(8.93 * pitch, 0.08), gain: 0.3)
}

// One turn of the drum, and the slosh that follows it.
fn churn(pitch: F64) -> Wave {
  motor = tone(:saw, 0.5, _ => pitch).plus(tone(:saw, 0.5, _ => pitch / 2.0), gain: 0.6)
  drum =
    motor.filtered(:low, 3.0, time => 160.0 + 1100.0 * (-9.0 * time).exp()).struck(attack: 0.012)
  slosh = hiss(0.28).filtered(:band, 2.0, time => 700.0 + 5000.0 * time).breathed()
  drum.plus(slosh, gain: 0.5, at: 0.1)
}

// Wood slips and sticks many times a second, and each slip rings the stair.
fn creak() -> Wave {
  slips = tone(:saw, 0.4, time => 60.0 + 420.0 * time + 14.0 * (time * 70.0).sin())
  slips
    .filtered(:band, 9.0, time => 620.0 + 700.0 * time)
    .plus(slips.filtered(:band, 12.0, _ => 1750.0))
    .breathed()
}

fn slam() -> Wave {
  panel = tone(:sine, 0.35, time => 82.0 + 130.0 * (-22.0 * time).exp()).struck()
  frame = hiss(0.25).filtered(:low, 1.5, _ => 650.0).struck()
  panel.plus(frame, gain: 2.5).plus(ping(2100.0, 0.04), gain: 0.3, at: 0.09)
}

fn bell(pitch: F64) -> Wave {
  ping(pitch, 1.1).plus(ping(2.0 * pitch, 0.6), gain: 0.3).plus(ping(4.07 * pitch, 0.2), gain: 0.15)
}
