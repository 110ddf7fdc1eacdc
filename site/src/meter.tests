// A sound meter for the tests. It works from the standard's own curve, through a Fourier
// transform, and shares no code with the synthesizer's measure.
import math { tau }
import ./wave { Wave, sample_rate }

// The A-weighted volume of the loudest 125 ms, in decibels.
pub fn decibels(sound: Wave) -> F64 {
  span = (sample_rate / 8.0).to_int() else panic("that's no rate")
  var size = 1
  while size < sound.samples.size + span { size *= 2 }
  var real = sound.samples, imaginary = List.filled(size, 0.0)
  real.grow_by(size - real.size, 0.0)
  transform(edit real, edit imaginary)
  for bin in 0..size {
    gain = a_weight(F64(min(bin, size - bin)) * sample_rate / F64(size)) / F64(size)
    real[bin] *= gain
    imaginary[bin] *= gain
  }

  // With its two parts exchanged, the transform is its own inverse.
  transform(edit imaginary, edit real)
  var energy = 0.0, most = 0.0
  for index, sample in real {
    energy += sample * sample
    if index >= span { energy -= real[index - span] * real[index - span] }
    most = max(most, energy)
  }

  10.0 * (most / F64(span)).log10()
}

// This is from IEC 61672, and is 1 at 1,000 Hz.
fn a_weight(hertz: F64) -> F64 {
  [lowest, low, middle, high] =
    [20.6, 107.7, 737.9, 12194.0].map(pole => hertz.hypot(pole)) else panic("there are four")
  1.2589 * (12194.0 * hertz * hertz / (lowest * high)).pow(2.0) / (low * middle)
}

// A fast Fourier transform, of a size that's a power of two.
fn transform(edit real: List<F64>, edit imaginary: List<F64>) {
  var mirror = 0
  for index in 1..real.size {
    var bit = real.size / 2
    while mirror >= bit {
      mirror -= bit
      bit /= 2
    }

    mirror += bit
    if index < mirror {
      real.swap(index, mirror)
      imaginary.swap(index, mirror)
    }
  }

  var half = 1
  while half < real.size {
    for offset in 0..half {
      angle = -tau * F64(offset) / F64(2 * half)
      (cosine, sine) = (angle.cos(), angle.sin())
      for even in offset..real.size by 2 * half {
        odd = even + half
        turned_real = real[odd] * cosine - imaginary[odd] * sine
        turned_imaginary = real[odd] * sine + imaginary[odd] * cosine
        real[odd] = real[even] - turned_real
        imaginary[odd] = imaginary[even] - turned_imaginary
        real[even] += turned_real
        imaginary[even] += turned_imaginary
      }
    }

    half *= 2
  }
}

test "the meter agrees with the standard's table" {
  (hertz, weight) = each((100.0, -19.1), (1000.0, 0.0), (10000.0, -2.5))
  steady = wave.tone(:sine, 2.0, _ => hertz).breathed()
  expect (decibels(steady) + 3.0 - weight).abs() < 0.1
}
