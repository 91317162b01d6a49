// All that's heard during one visit.
import ../rules/choir { Part }
import ../rules/music { middle_c }
import ../rules/visit { Visit }
import ./effects
import ./schedule
import ./signal { samples_in }
import ./voice

pub data Stereo { left: List<F64>, right: List<F64> }

// `side` goes from -1 for the left to 1 for the right.
data Placing { volume: F64, side: F64 = 0.0 }

table placing(part: Part) -> Placing {
  :melody  => Placing { volume: 0.24 }
  :bass    => Placing { volume: 0.17, side: 0.25 }
  :alto    => Placing { volume: 0.14, side: -0.55 }
  :tenor   => Placing { volume: 0.13, side: 0.6 }
  :descant => Placing { volume: 0.1, side: -0.3 }
}

pub fn render(visit: Visit) -> Stereo {
  silence = List.filled(samples_in(schedule.duration(visit)), 0.0)
  var mix = Stereo { left: silence, right: silence }
  for singer in visit.present {
    part = visit.cast.part_of(singer) else continue
    sung = voice.sing(singer, visit.notes_of(singer), schedule.seconds_per_eighth(visit))
    mix.add(sung, schedule.first_note, placing(part))
  }

  mix.add_street_sounds(visit)

  // The delays share no factor, so that their echoes don't pile up on one pitch.
  effects.add_echoes(edit mix.left, [709, 887, 1063, 1327])
  effects.add_echoes(edit mix.right, [761, 929, 1129, 1259])
  mix
}

fn Stereo.add_street_sounds(edit self, visit: Visit) {
  // There are fewer feet at each door.
  footstep = effects.footstep()
  volume = 0.08 * F64(visit.present.size).sqrt()
  for pace, side in [-0.5, 0.2, -0.2, 0.5] {
    @add(footstep, 0.28 * F64(pace), Placing { volume, side })
  }

  keynote = middle_c + visit.key().semitones
  @add(effects.pitch_pipe(keynote), schedule.arrival, Placing { volume: 0.06 })
  @add(effects.door_shutting(), schedule.door_shuts(visit), Placing { volume: 0.3 })
}

fn Stereo.add(edit self, sound: [F64], seconds: F64, placed: Placing) {
  start = samples_in(seconds)
  left_gain = placed.volume * ((1.0 - placed.side) / 2.0).sqrt()
  right_gain = placed.volume * ((1.0 + placed.side) / 2.0).sqrt()
  for at, sample in sound {
    @left[start + at] += left_gain * sample
    @right[start + at] += right_gain * sample
  }
}
