import math { tau }
import ./signal { hertz, samples_in, seconds_in }

// How strongly a pitch sounds between two times. This is one term of a Fourier transform.
pub fn strength_of(pitch: Int, sound: [F64], from: F64, to: F64) -> F64 {
  frequency = hertz(F64(pitch))
  var real = 0.0, imaginary = 0.0
  for at in samples_in(from)..samples_in(to) {
    angle = tau * frequency * seconds_in(at)
    real += sound[at] * angle.cos()
    imaginary += sound[at] * angle.sin()
  }

  (real * real + imaginary * imaginary).sqrt() / F64(samples_in(to - from))
}

pub fn peak(sound: [F64]) -> F64 {
  var highest = 0.0
  for sample in sound { highest = max(highest, sample.abs()) }
  highest
}
