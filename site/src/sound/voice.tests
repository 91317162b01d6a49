import ../rules/visit { Reach }
import ./effects
import ./listening { impurity, peak, strength_of }

fn note(start: Int, pitch: Int, reach: Reach = :comfortable) -> Sung {
  Sung { start, length: 2, syllable: "la", pitch, reach }
}

fn stands_out(pitch: Int, sound: [F64], from: F64, to: F64) -> Bool {
  strength = strength_of(pitch, sound, from, to)
  [-12, -2, -1, 1, 2].all(offset => strength > 2.0 * strength_of(pitch + offset, sound, from, to))
}

test "the pitch 69 is the A of 440 hertz" { expect hertz(69.0) == 440.0 and hertz(57.0) == 220.0 }

test "each singer is in tune at both ends of their range, and in time" {
  singer = each(Singer.all)
  sound = sing(singer, [note(0, singer.lowest), note(2, singer.highest)], 0.25)
  expect sound.size == sample_rate
  expect stands_out(singer.lowest, sound, 0.05, 0.45)
  expect stands_out(singer.highest, sound, 0.55, 0.95)
}

test "a note has died away before the next begins" {
  sound = sing(:dot, [note(0, 60, each(Reach.all)), note(2, 64)], 0.25)
  boundary = samples_in(0.5)
  expect peak(sound[..boundary]) > 0.3 and peak(sound[boundary - 4..boundary + 4]) < 0.01
}

test "a note that's out of reach doesn't ring true" {
  clear = strength_of(55, sing(:hugo, [note(0, 55)], 0.25), 0.05, 0.45)
  strained = sing(:hugo, [note(0, 55, each(Reach.too_high, Reach.too_low))], 0.25)
  expect strength_of(55, strained, 0.05, 0.45) < clear / 2.0
}

test "a voice that cracks drops by a fourth, and is still only one note" {
  singer = each(Singer.all)
  sound = sing(singer, [note(0, singer.highest, :too_high)], 0.5)
  for at in [0.11, 0.25, 0.35, 0.45, 0.65, 0.85] {
    expect impurity(singer.highest - 1, singer.highest, sound, at) < 0.25
  }

  for at in [0.16, 0.56] {
    expect impurity(singer.highest - 6, singer.highest - 5, sound, at) < 0.25
  }
}

test "no slide, crack or vibrato takes a voice as much as a quarter of a semitone out of range" {
  singer = each(Singer.all)
  (low, high) = (singer.lowest, singer.highest)
  limits: List<(Int, Reach)> = [
    (low, :comfortable),
    (low, :too_low),
    (high, :comfortable),
    (high, :too_high),
  ]
  for (limit, reach) in limits {
    tone = Tone { pitch: limit, reach, vowel: :ah }
    for previous_pitch in [low, high] {
      for thousandths in 0..2000 {
        pitch = F64(limit) + bend(singer, tone, previous_pitch, F64(thousandths) / 1000.0)
        expect F64(low) - 0.25 < pitch < F64(high) + 0.25
      }
    }
  }
}

test "a hum is one unbroken note, in tune at both ends of a range, and as long as the pipe's" {
  singer = each(Singer.all)
  pitch = each(singer.lowest, singer.highest)
  sound = hum(singer, pitch)
  expect sound.size == sample_rate / 2 and sound.size == effects.pitch_pipe(pitch).size
  expect stands_out(pitch, sound, 0.05, 0.45)
  expect [0.05, 0.15, 0.25, 0.35, 0.4].all(at => impurity(pitch, pitch, sound, at) < 0.03)
  expect peak(sound[..4]) < 0.01 and peak(sound[sound.size - 4..]) < 0.01
}

// How much of a note lies in its overtones, which make it change faster from sample to sample.
fn brightness(sound: [F64]) -> F64 {
  changes = List.filled_by(sound.size - 1, at => sound[at + 1] - sound[at])
  changes.sum(change => change * change) / sound.sum(sample => sample * sample)
}

test "a hum is duller than any vowel" {
  singer = each(Singer.all)
  pitch = (singer.lowest + singer.highest) / 2
  for syllable in ["la", "lay", "lee", "lo", "loo"] {
    sung = sing(singer, [Sung { ..note(0, pitch), syllable }], 0.25)
    expect brightness(hum(singer, pitch)) < brightness(sung)
  }
}

test "no two singers hum a note alike" {
  hums = Singer.all.filter(singer => singer.highest >= 67).map(singer => hum(singer, 67))
  for later, one in hums {
    for other in hums[..later] {
      expect peak(List.filled_by(one.size, at => one[at] - other[at])) > 0.1
    }
  }
}
