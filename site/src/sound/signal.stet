// The pieces that all the sounds are made from.
import math { tau }
import random

// A voice has little in it above 6 kHz, so this is plenty, and is quick to render.
pub const sample_rate = 24_000

pub fn samples_in(seconds: F64) -> Int {
  (seconds * F64(sample_rate)).round().to_int() else panic("not a length of time")
}

pub fn seconds_in(samples: Int) -> F64 { F64(samples) / F64(sample_rate) }

// The frequency of a pitch, which may lie between two semitones.
pub fn hertz(pitch: F64) -> F64 { 440.0 * 2.0.pow((pitch - 69.0) / 12.0) }

// A sine wave's value at a time.
pub fn sine(frequency: F64, seconds: F64) -> F64 { (tau * frequency * seconds).sin() }

// Rises from 0 to 1 as `seconds` goes from 0 to `length`, and stays there.
pub fn ramp(seconds: F64, length: F64) -> F64 { (seconds / length).clamp(0.0, 1.0) }

// White noise, which is the same each time.
pub fn noise(samples: Int) -> List<F64> {
  var numbers = random.new(1)
  List.filled_by(samples, _ => numbers.float() * 2.0 - 1.0)
}
