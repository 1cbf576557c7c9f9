// The loudspeaker. It's a port so that a test can listen to it, and make it late or broken.
import browser
import ./synth { full_scale, sample_rate }

pub port Speaker {
  // Replaces whatever was playing.
  play(samples: [i16]) within 3s -> playing | no_sound

  // How many milliseconds of that have reached the ear.
  position() -> Int
  stop()
}

pub data BrowserSpeaker {}

pub BrowserSpeaker is Speaker {
  fn play(self, samples: [i16]) -> Speaker.play {
    context = await wake_audio() else return :no_sound
    start_source(context, samples)
    :playing
  }

  fn position(self) -> Int { (1000.0 * seconds_heard()).to_int_clamped(low: 0) }
  fn stop(self) { stop_source() }
}

// In seconds. A sound that's asked for slightly ahead starts at exactly the time that was asked
// for.
const notice = 0.05

// A browser allows sound only after a press, so this is made for the first performance.
var audio: AudioContext? = none
var source: AudioBufferSourceNode? = none
var started_at = 0.0

fn wake_audio() -> AudioContext? {
  if @audio is none and window.supports("AudioContext") {
    @audio = AudioContext(sample_rate: sample_rate) catch _ { return none }
  }

  context = try @audio
  if context.state != :running {
    await context.resume() catch _ { return none }
  }

  context
}

fn start_source(context: AudioContext, samples: [i16]) {
  stop_source()
  buffer = context.create_buffer(1, samples.size, sample_rate)
  buffer.copy_to_channel(samples.map(sample => F32(sample) / F32(full_scale)), 0)
  node = AudioBufferSourceNode(context, buffer: buffer)
  node.connect(context.destination)
  @started_at = context.current_time + notice
  node.start(@started_at)
  @source = node
}

fn stop_source() {
  if @source.take() is some(node) { node.stop() }
}

fn seconds_heard() -> F64 {
  context = @audio else return 0.0

  // Wireless headphones can be a whole syllable behind. Not every browser says how far.
  delay = if context.supports("outputLatency") { context.output_latency } else { 0.0 }
  context.current_time - @started_at - delay
}
