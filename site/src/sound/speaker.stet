// The way out to the loudspeaker, which plays one sound at a time.
import browser
import ./signal { sample_rate }
import ./soundtrack { Stereo }

pub port Speaker {
  // Cuts off any earlier sound. It gives false if the browser has no sound.
  play(sound: Stereo) -> Bool

  // If the browser has held the sound up, this skips to where it should have got to.
  keep_up(seconds: F64)
  hush()
}

// The browser's audio clock moves in steps, so a sound may fall this many seconds behind before it
// counts as held up. That's less than a host takes to go in.
const most_lag = 0.5

// `began` is the time of the buffer's first sample, by the context's clock.
data Playing { buffer: AudioBuffer, fader: GainNode, began: F64 }

// A browser allows sound only after a click or a key press, so this is made when it's needed.
var audio: AudioContext? = none
var playing: Playing? = none

pub data BrowserSpeaker {}

pub BrowserSpeaker is Speaker {
  fn play(self, sound: Stereo) -> Bool { start(sound) }

  fn keep_up(self, seconds: F64) { catch_up(seconds) }

  fn hush(self) { fade_out() }
}

fn start(sound: Stereo) -> Bool {
  if not window.supports("AudioContext") { return false }
  fade_out()
  context = copy (@audio else AudioContext(sample_rate: sample_rate))
  @audio = context
  if context.state != :running { wake(context) }

  buffer = context.create_buffer(2, sound.left.size, sample_rate)
  buffer.copy_to_channel(sound.left.map(sample => F32(sample)), 0)
  buffer.copy_to_channel(sound.right.map(sample => F32(sample)), 1)
  play_from(context, buffer, 0.0)
  true
}

fn catch_up(seconds: F64) {
  (some(context), some(late)) = (copy @audio, copy @playing) else return
  if seconds - (context.current_time - late.began) <= most_lag { return }
  late.fader.disconnect()
  play_from(context, late.buffer, seconds)
}

fn play_from(context: AudioContext, buffer: AudioBuffer, seconds: F64) {
  source = AudioBufferSourceNode(context, buffer: buffer)
  fader = GainNode(context)
  source.connect(fader)
  fader.connect(context.destination)
  source.start(offset: seconds)
  @playing = Playing { buffer, fader, began: context.current_time - seconds }
}

// A phone suspends the sound for a call, and doesn't always bring it back.
action wake(context: AudioContext) {
  overlap if running

  await context.resume()
}

// A sound that stopped dead would click. But one that's held up is silent already, and its fade
// would be heard whenever the sound came back.
fn fade_out() {
  fader = @playing.take()?.fader else return
  if fader.context.state != :running { return fader.disconnect() }
  fader.gain.set_target_at_time(0.0, fader.context.current_time, 0.02)
}
