// All that's heard during one visit.
import ../rules/choir { Part, Singer }
import ../rules/keynote { keynote_at }
import ../rules/visit { Visit }
import ./effects
import ./schedule
import ./signal { samples_in }
import ./voice

pub data Stereo { left: List<F64>, right: List<F64> }

// `side` goes from -1 for the left to 1 for the right.
data Placing { volume: F64, side: F64 = 0.0 }

table placing(part: Part) -> Placing {
  :melody  => Placing { volume: 0.24 }
  :bass    => Placing { volume: 0.17, side: 0.25 }
  :alto    => Placing { volume: 0.14, side: -0.55 }
  :tenor   => Placing { volume: 0.13, side: 0.6 }
  :descant => Placing { volume: 0.1, side: -0.3 }
}

// No part is turned down to nothing, on either side.
claim every part: Part {
  placing(part).volume >= 0.1 and placing(part).side.abs() <= 0.6
}

// The leader hums from the melody's place, at half its volume.
const hum_placing = Placing { volume: 0.12 }
const pipe_placing = Placing { volume: 0.06 }

// A voice was made for this singer, and put in the mix at their part's place, on the first beat.
spec fn is_mixed_in(singer: Singer, part: Part) -> Bool {
  any voice.sing(who, _, _) returned sung {
    who == singer and Stereo.add(_, sung, schedule.first_note, placing(part)) called
  }
}

pub fn render(visit: Visit) -> Stereo {
  // A voice is made only for somebody who's there and has a part, just once, and from their notes.
  claim before voice.sing(singer, notes, pace) {
    visit.present.has(singer)
      and visit.cast.part_of(singer) is not none
      and not voice.sing(singer) called
      and notes == visit.notes_of(singer)
      and identical(pace, schedule.seconds_per_eighth(visit))
  }

  // Nobody who has a part is left out.
  claim every singer: Singer {
    if visit.cast.part_of(singer) is some(part) { is_mixed_in(singer, part) }
  }

  // The keynote is given exactly once, on arrival, and in the way that the rules say.
  claim if succeeds { voice.hum.calls.size + effects.pitch_pipe.calls.size == 1 }
  claim match keynote_at(visit) {
    :hummed(singer, pitch) => any voice.hum(who, given) returned note {
      who == singer and given == pitch and Stereo.add(_, note, schedule.arrival, hum_placing) called
    }
    :piped(pitch) => any effects.pitch_pipe(given) returned note {
      given == pitch and Stereo.add(_, note, schedule.arrival, pipe_placing) called
    }
  }

  // Nobody who has gone in is heard humming.
  claim before voice.hum(singer, _) { visit.present.has(singer) }

  // Nothing is added but the voices, the keynote, and the street's four footsteps and its door.
  claim if succeeds {
    keynotes = voice.hum.calls.size + effects.pitch_pipe.calls.size
    (footsteps, doors) = (4, 1)
    Stereo.add.calls.size == voice.sing.calls.size + keynotes + footsteps + doors
  }

  // The sound never clips.
  claim is_within(result.left, 1.0) and is_within(result.right, 1.0)

  silence = List.filled(samples_in(schedule.duration(visit)), 0.0)
  var mix = Stereo { left: silence, right: silence }
  for at, singer in visit.present {
    invariant Stereo.add.calls.size == voice.sing.calls.size
    invariant every done in visit.present[..at] {
      if visit.cast.part_of(done) is some(part) { is_mixed_in(done, part) }
    }

    // Nobody is in the party twice, so nobody is voiced twice.
    invariant every other: Singer {
      not voice.sing(other) called or visit.present[..at].has(other)
    }

    prove not visit.present[..at].has(singer)

    part = visit.cast.part_of(singer) else continue
    sung = voice.sing(singer, visit.notes_of(singer), schedule.seconds_per_eighth(visit))
    mix.add(sung, schedule.first_note, placing(part))
  }

  match keynote_at(visit) {
    :hummed(singer, pitch) => mix.add(voice.hum(singer, pitch), schedule.arrival, hum_placing)
    :piped(pitch) => mix.add(effects.pitch_pipe(pitch), schedule.arrival, pipe_placing)
  }

  mix.add_street_sounds(visit)

  // The delays share no factor, so that their echoes don't pile up on one pitch.
  effects.add_echoes(edit mix.left, [709, 887, 1063, 1327])
  effects.add_echoes(edit mix.right, [761, 929, 1129, 1259])
  mix.turn_down_to_fit()
  mix
}

// This is just above the loudest choir that has no octaves, so none of those is turned down.
const ceiling = 0.98

spec fn is_within(sound: [F64], limit: F64) -> Bool {
  every sample in sound { not (sample.abs() > limit) }
}

// Octaves can pile voices onto one pitch. The whole visit is then made softer, which keeps its
// balance and its tone.
fn Stereo.turn_down_to_fit(edit self) {
  claim is_within(@left, 1.0) and is_within(@right, 1.0)
  claim if is_within(old @left, ceiling) and is_within(old @right, ceiling) {
    identical(self, old self)
  }

  loudest = loudest_in(@right, loudest_in(@left, ceiling))
  if loudest <= ceiling { return }
  @left = @left.map(sample => softened(sample, loudest))
  @right = @right.map(sample => softened(sample, loudest))
}

fn softened(sample: F64, loudest: F64) -> F64 {
  claim if loudest >= ceiling and not (sample.abs() > loudest) { not (result.abs() > 1.0) }

  sample / loudest * ceiling
}

fn loudest_in(sound: [F64], at_least: F64) -> F64 {
  proved require at_least >= ceiling
  claim result >= at_least and is_within(sound, result)
  claim if is_within(sound, at_least) { result == at_least }

  var loudest = at_least
  for sample in sound {
    if sample.abs() > loudest { loudest = sample.abs() }
  }

  loudest
}

// The footsteps and the door.
fn Stereo.add_street_sounds(edit self, visit: Visit) {
  // There are fewer feet at each door.
  footstep = effects.footstep()
  volume = 0.08 * F64(visit.present.size).sqrt()
  for pace, side in [-0.5, 0.2, -0.2, 0.5] {
    @add(footstep, 0.28 * F64(pace), Placing { volume, side })
  }

  @add(effects.door_shutting(), schedule.door_shuts(visit), Placing { volume: 0.3 })
}

fn Stereo.add(edit self, sound: [F64], seconds: F64, placed: Placing) {
  start = samples_in(seconds)
  left_gain = placed.volume * ((1.0 - placed.side) / 2.0).sqrt()
  right_gain = placed.volume * ((1.0 + placed.side) / 2.0).sqrt()
  for at, sample in sound {
    @left[start + at] += left_gain * sample
    @right[start + at] += right_gain * sample
  }
}
