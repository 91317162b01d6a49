import math { tau }
import ./signal { hertz, samples_in, seconds_in }

// How strongly a pitch sounds between two times. This is one term of a Fourier transform.
pub fn strength_of(pitch: Int, sound: [F64], from: F64, to: F64) -> F64 {
  frequency = hertz(F64(pitch))
  var real = 0.0, imaginary = 0.0
  for at in samples_in(from)..samples_in(to) {
    angle = tau * frequency * seconds_in(at)
    real += sound[at] * angle.cos()
    imaginary += sound[at] * angle.sin()
  }

  (real * real + imaginary * imaginary).sqrt() / F64(samples_in(to - from))
}

pub fn peak(sound: [F64]) -> F64 {
  var highest = 0.0
  for sample in sound { highest = max(highest, sample.abs()) }
  highest
}

// The root mean square of the samples between two times.
pub fn loudness_of(sound: [F64], from: F64, to: F64) -> F64 {
  heard = sound[samples_in(from)..samples_in(to)]
  (heard.sum(sample => sample * sample) / F64(heard.size)).sqrt()
}

// One note repeats itself at its own frequency, whatever its vowel, and two notes together don't.
// This is the share of the sound that doesn't, over the 30 ms that begin at `from`. It's 0 for a
// steady note at this pitch, and about 1 for noise.
fn mismatch(pitch: F64, sound: [F64], from: F64) -> F64 {
  period = F64(signal.sample_rate) / hertz(pitch)
  lag = period.to_int_clamped(0, signal.sample_rate)
  var difference = 0.0, power = 0.0
  for at in samples_in(from)..samples_in(from + 0.03) {
    later = sound[at + lag] + (sound[at + lag + 1] - sound[at + lag]) * (period - F64(lag))
    difference += (sound[at] - later) * (sound[at] - later)
    power += sound[at] * sound[at] + later * later
  }

  if power == 0.0 { 1.0 } else { difference / power }
}

// The share of the sound that isn't one note from `lowest` to `highest`, give or take a vibrato.
pub fn impurity(lowest: Int, highest: Int, sound: [F64], from: F64) -> F64 {
  var least = 1.0
  for tenths in 10 * lowest - 3..=10 * highest + 3 {
    least = min(least, mismatch(F64(tenths) / 10.0, sound, from))
  }

  least
}
