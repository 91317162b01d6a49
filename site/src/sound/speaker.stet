// The way out to the loudspeaker, which plays one sound at a time.
import browser
import ./signal { sample_rate }
import ./soundtrack { Stereo }

pub port Speaker {
  // Cuts off any earlier sound. It gives false if the browser has no sound.
  play(sound: Stereo) -> Bool
  hush()
}

// A browser allows sound only after a click or a key press, so this is made when it's needed.
var audio: AudioContext? = none
var volume: GainNode? = none

pub data BrowserSpeaker {}

pub BrowserSpeaker is Speaker {
  fn play(self, sound: Stereo) -> Bool { start(sound) }

  fn hush(self) { fade_out() }
}

fn start(sound: Stereo) -> Bool {
  if not window.supports("AudioContext") { return false }
  fade_out()
  context = copy (@audio else AudioContext(sample_rate: sample_rate))
  @audio = context
  if context.state != :running { wake(context) }

  buffer = context.create_buffer(2, sound.left.size, sample_rate)
  buffer.copy_to_channel(sound.left.map(sample => F32(sample)), 0)
  buffer.copy_to_channel(sound.right.map(sample => F32(sample)), 1)
  source = AudioBufferSourceNode(context, buffer: buffer)
  fader = GainNode(context)
  source.connect(fader)
  fader.connect(context.destination)
  source.start()
  @volume = fader
  true
}

// A phone suspends the sound for a call, and doesn't always bring it back.
action wake(context: AudioContext) {
  overlap if running

  await context.resume()
}

// A sound that stopped dead would click.
fn fade_out() {
  fader = @volume.take() else return
  fader.gain.set_target_at_time(0.0, fader.context.current_time, 0.02)
}
