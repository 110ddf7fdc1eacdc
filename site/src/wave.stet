// A small synthesizer that works on lists of samples. Times are in seconds, and pitches in hertz.
import math { tau }
import random

pub const sample_rate = 32000.0

pub data Wave { samples: List<F64> }

fn samples_in(seconds: F64) -> Size { (seconds * sample_rate).to_int_clamped(0, 1_000_000) }

fn time_of(index: Int) -> F64 { F64(index) / sample_rate }

pub type Shape = sine | saw

pub fn tone(shape: Shape, seconds: F64, pitch_at: fn(F64) -> F64) -> Wave {
  var samples = List<F64>(), phase = 0.0
  for index in 0..samples_in(seconds) {
    samples.push(if shape == :sine { (phase * tau).sin() } else { 2.0 * phase - 1.0 })
    phase += pitch_at(time_of(index)) / sample_rate
    phase -= phase.floor()
  }

  Wave { samples }
}

pub fn hiss(seconds: F64) -> Wave {
  var source = random.new(1)
  Wave { samples: List.filled_by(samples_in(seconds), _ => source.float() * 2.0 - 1.0) }
}

// A sine that's struck, and has all but died away after `seconds`.
pub fn ping(pitch: F64, seconds: F64) -> Wave { tone(:sine, seconds, _ => pitch).struck() }

pub fn Wave.seconds(self) -> F64 { time_of(@samples.size) }

pub fn Wave.shaped(self, gain_at: fn(F64) -> F64) -> Wave {
  Wave {
    samples: List.filled_by(@samples.size, index => @samples[index] * gain_at(time_of(index))),
  }
}

// Starts sharply and dies away to nothing.
pub fn Wave.struck(self, attack: F64 = 0.002) -> Wave {
  length = @seconds()
  @shaped(time => min(time / attack, 1.0) * (-3.0 * time / length).exp() * (1.0 - time / length))
}

// Swells and fades, like a breath.
pub fn Wave.breathed(self) -> Wave {
  length = @seconds()
  @shaped(time => (time / length * tau / 2.0).sin())
}

pub fn Wave.plus(take self, other: Wave, gain: F64 = 1.0, at: F64 = 0.0) -> Wave {
  start = samples_in(at)
  @samples.grow_by(max(start + other.samples.size - @samples.size, 0), 0.0)
  for index, sample in other.samples { @samples[start + index] += gain * sample }
  self
}

pub type Pass = low | band | high

// This is a state variable filter, which stays stable while its pitch moves.
pub fn Wave.filtered(self, pass: Pass, sharpness: F64, pitch_at: fn(F64) -> F64) -> Wave {
  var samples = List<F64>(), band_memory = 0.0, low_memory = 0.0
  for index, sample in @samples {
    rate = (pitch_at(time_of(index)) / sample_rate * tau / 2.0).tan()
    band = (band_memory + rate * (sample - low_memory)) / (1.0 + rate * (rate + 1.0 / sharpness))
    low = low_memory + rate * band
    band_memory = 2.0 * band - band_memory
    low_memory = 2.0 * low - low_memory
    samples.push(match pass {
      :low => low
      :band => band / sharpness
      :high => sample - band / sharpness - low
    })
  }

  Wave { samples }
}

// As an ear hears quiet sounds, with far less bass. Each filter is two of the standard's poles: at
// 20.6 Hz, at 107.7 and 737.9, and at 12,194. The gain leaves 1,000 Hz as it was.
fn Wave.a_weighted(self) -> Wave {
  @filtered(:high, 0.5, _ => 20.6)
    .filtered(:high, 0.3334, _ => 281.9)
    .filtered(:low, 0.5, _ => 12194.0)
    .shaped(_ => 1.25)
}

// How loud it seems: the root mean square of its loudest 125 ms, A-weighted.
pub fn Wave.volume(self) -> F64 {
  window = samples_in(0.125)
  heard = @a_weighted().samples
  var energy = 0.0, most = 0.0
  for index, sample in heard {
    energy += sample * sample
    if index >= window { energy -= heard[index - window] * heard[index - window] }
    most = max(most, energy)
  }

  (most / F64(window)).sqrt()
}
