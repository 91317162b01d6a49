// The sounds of the street.
import ./schedule
import ./signal { hertz, ramp, samples_in, seconds_in, sine }

const crunch = signal.noise(samples_in(0.16))

// A boot in snow is a short burst of dull, gritty noise.
pub fn footstep() -> List<F64> {
  var sound = List<F64>(), muffled = 0.0
  for at, grain in crunch {
    muffled += 0.3 * (grain * grain * grain - muffled)
    sound.push(muffled * sine(0.5, F64(at) / F64(crunch.size)))
  }

  sound
}

// The reed that gives the choir its key when the leader can't.
pub fn pitch_pipe(pitch: Int) -> List<F64> {
  length = schedule.keynote_length
  frequency = hertz(F64(pitch))
  List.filled_by(samples_in(length), at => {
    seconds = seconds_in(at)
    reed = sine(frequency, seconds) + 0.3 * sine(3.0 * frequency, seconds)
    reed * ramp(seconds, 0.05) * ramp(length - seconds, 0.2)
  })
}

// A thud, with the click of the latch.
pub fn door_shutting() -> List<F64> {
  List.filled_by(crunch.size, at => {
    seconds = seconds_in(at)
    thud = (sine(85.0, seconds) + 0.6 * sine(190.0, seconds)) * (-35.0 * seconds).exp()
    thud + 0.35 * crunch[at] * (-150.0 * seconds).exp()
  })
}

// Adds the echoes of the house fronts. Each delay is in samples, and repeats as it fades.
pub fn add_echoes(edit sound: [F64], delays: [Int]) {
  dry = List.filled_by(sound.size, at => sound[at])
  for delay in delays {
    var echo = List.filled(dry.size, 0.0), muffled = 0.0
    for at in delay..dry.size {
      muffled += 0.5 * (dry[at - delay] + 0.7 * echo[at - delay] - muffled)
      echo[at] = muffled
      sound[at] += 0.085 * muffled
    }
  }
}
