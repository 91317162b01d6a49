// A singing voice. Each note is one wave, shaped by its vowel and repeated at its pitch.
import ../rules/choir { Singer }
import ../rules/visit { Reach, Sung }
import ./schedule
import ./signal { hertz, ramp, sample_rate, samples_in, seconds_in, sine }
import ./vowels { Vowel }

const wave_size = 512
const highest_overtone = 5000.0

// A note's pitch, loudness and tone are worked out once for this many samples.
const block_size = 24

const sine_wave = List.filled_by(wave_size, at => sine(1.0, F64(at) / F64(wave_size)))
const hiss = signal.noise(1200)

// What a voice holds for the length of a note, whether that's a syllable or a hum.
data Tone { pitch: Int, reach: Reach, vowel: Vowel }

// Up to the note's end, the sound has these very samples.
spec fn holds_note(sound: [F64], note: Sung, seconds_per_eighth: F64, voiced: [F64]) -> Bool {
  end = samples_in(F64(note.start + note.length) * seconds_per_eighth)
  voiced.size <= end <= sound.size and identical(sound[end - voiced.size..end], voiced)
}

// Renders one singer's notes, which start at time 0. Each stays within its own span of samples.
pub fn sing(singer: Singer, notes: [Sung], seconds_per_eighth: F64) -> List<F64> {
  // Each note is voiced once, in order, and nothing else is.
  claim before sing_note(who, note, _, _) {
    who == singer and notes.get(sing_note.calls.size) == some(note)
  }

  claim if succeeds { sing_note.calls.size == notes.size }

  // No note is laid over another.
  claim every sing_note(_, note, _, _) returned voiced {
    holds_note(result, note, seconds_per_eighth, voiced)
  }

  var sound = List<F64>()
  for at, note in notes {
    sound.grow_by(samples_in(F64(note.start) * seconds_per_eighth) - sound.size, 0.0)
    end = samples_in(F64(note.start + note.length) * seconds_per_eighth)
    previous_pitch = if at == 0 { note.pitch } else { notes[at - 1].pitch }
    sound.append(sing_note(singer, note, previous_pitch, end - sound.size))
  }

  sound
}

fn sing_note(singer: Singer, note: Sung, previous_pitch: Int, length: Int) -> List<F64> {
  claim result.size == length

  tone = Tone { pitch: note.pitch, reach: note.reach, vowel: vowels.vowel_in(note.syllable) }
  var sound = intone(singer, tone, previous_pitch, length)
  if vowels.begins_with_hiss(note.syllable) { add_hiss(edit sound) }
  sound
}

// One wordless note, which gives the choir its key.
pub fn hum(singer: Singer, pitch: Int) -> List<F64> {
  proved require singer.lowest <= pitch <= singer.highest

  // It's just one note, in this singer's voice and at this pitch.
  claim before intone(who, tone, _, _) { who == singer and tone.pitch == pitch }
  claim any intone returned voiced { identical(result, voiced) }

  // It's over before the carol begins, so the leader never has two notes at once.
  claim samples_in(schedule.arrival) + result.size <= samples_in(schedule.first_note)

  tone = Tone { pitch, reach: :comfortable, vowel: :mm }
  intone(singer, tone, pitch, samples_in(schedule.keynote_length))
}

// `length` is in samples.
fn intone(singer: Singer, tone: Tone, previous_pitch: Int, length: Int) -> List<F64> {
  claim result.size == length

  wave = wave_for(singer, tone)
  var sound = List.filled(length, 0.0), phase = 0.0, muffled = 0.0
  for start in 0..length by block_size {
    seconds = seconds_in(start)
    pitch = F64(tone.pitch) + bend(singer, tone, previous_pitch, seconds)
    stride = hertz(pitch) * F64(wave_size) / F64(sample_rate)
    gain = loudness(tone, seconds, seconds_in(length - start - block_size))

    // The mouth opens over the start of a syllable, and lets the overtones out.
    openness = 0.1 + 0.8 * ramp(seconds, 0.08)
    for at in start..min(start + block_size, length) {
      muffled += openness * (gain * wave_at(wave, phase) - muffled)
      sound[at] = muffled
      phase += stride
      if phase >= F64(wave_size) { phase -= F64(wave_size) }
    }
  }

  sound
}

// One cycle of a note, with the same power whatever its vowel.
fn wave_for(singer: Singer, tone: Tone) -> List<F64> {
  fundamental = hertz(F64(tone.pitch))

  // A deeper voice comes from a longer throat, whose resonances are lower.
  throat = 0.9 + F64(singer.lowest - Singer.hugo.lowest) * 0.01

  // A voice that's forced is harsher, so its overtones fall away more slowly.
  falloff = if tone.reach == :too_high { 0.6 } else { 1.25 }
  var wave = List.filled(wave_size, 0.0), power = 0.0, overtone = 1
  while fundamental * F64(overtone) < highest_overtone {
    strength = tone.vowel.gain_at(fundamental * F64(overtone) / throat) / F64(overtone).pow(falloff)
    power += strength * strength
    for at in 0..wave_size { wave[at] += strength * sine_wave[at * overtone % wave_size] }
    overtone += 1
  }

  wave.map(sample => sample / power.sqrt())
}

fn wave_at(wave: [F64], phase: F64) -> F64 {
  at = phase.to_int_clamped(0, wave_size - 1)
  wave[at] + (wave[(at + 1) % wave_size] - wave[at]) * (phase - F64(at))
}

// How many semitones the voice is from the note's pitch.
fn bend(singer: Singer, tone: Tone, previous_pitch: Int, seconds: F64) -> F64 {
  if tone.reach == :too_high {
    // The voice heaves itself up to its limit, breaks, and tries again.
    heave = 4.0 * (1.0 - ramp(seconds, 0.09))
    crack = if 0.15 < seconds % 0.4 < 0.22 { 5.0 } else { 0.0 }
    return 0.4 * (sine(11.0, seconds) - 1.0) - heave - crack
  }

  // No two singers have the same vibrato, which is how the ear tells them apart.
  vibrato = 0.22 * ramp(seconds, 0.35) * sine(4.9 + 0.13 * F64(Int(singer)), seconds)
  vibrato + F64(previous_pitch - tone.pitch) * (1.0 - ramp(seconds, 0.035))
}

fn loudness(tone: Tone, seconds: F64, seconds_left: F64) -> F64 {
  swell = ramp(seconds, 0.03) * ramp(seconds_left, 0.05)
  match tone.reach {
    :comfortable => swell
    :too_high => swell * (0.7 + 0.25 * sine(47.0, seconds))
    :too_low => swell * (0.35 + 0.35 * sine(23.0, seconds))
  }
}

fn add_hiss(edit sound: [F64]) {
  for at in 1..min(hiss.size, sound.size) {
    fade = sine(0.5, F64(at) / F64(hiss.size))
    sound[at] += 0.05 * fade * (hiss[at] - hiss[at - 1])
  }
}
