// The sound effects, which are all made on the spot from tones and a little noise.
import browser
import random
import ./show/cue { Cue }

var audio: AudioContext? = none

// Every sound passes through this on its way out, so unplugging it stops them all.
var outlet: GainNode? = none

// A browser allows sound to start only during a click or a key press, or as a finger lifts.
pub action wake() {
  restart if running

  if @audio is none and window.supports("AudioContext") { @audio = AudioContext() }
  context = @audio else return
  if context.state == :running { return }
  await context.resume() catch _ { return }
}

// All that's heard goes through this, so that a test can listen.
pub port Speaker {
  play(cue: Cue)

  // Cuts off whatever is still ringing.
  hush()
}

pub data WebAudio {}

pub WebAudio is Speaker {
  fn play(self, cue: Cue) { synthesize(cue) }
  fn hush(self) { unplug() }
}

fn synthesize(cue: Cue) {
  context = @audio else return
  if context.state != :running { return }
  match cue {
    :creak(strain) =>
      tone(context, :sawtooth, 50.0 + 70.0 * strain, 70.0 + 90.0 * strain, 0.07, 0.035)
    :snap(:elastic, count) => tone(context, :triangle, 520.0 + 30.0 * F64(count), 140.0, 0.25, 0.25)
    :snap(:loose, count) => crackle(context, 1300.0 + 90.0 * F64(count), 0.04, 0.8)
    :snap(:tight, count) => crackle(context, 1900.0 + 170.0 * F64(count), 0.09, 0.6)
    :pop => {
      tone(context, :sine, 700.0, 110.0, 0.09, 0.4)
      tone(context, :sine, 2400.0, 1500.0, 0.3, 0.06)
    }
    :clink => tone(context, :sine, 3300.0, 3200.0, 0.08, 0.04)
    :gong => for pitch in [131.0, 197.0, 313.0, 437.0, 611.0] {
      tone(context, :sine, pitch, pitch * 0.985, 2.8, 14.0 / pitch)
    }
    :stitch => tone(context, :triangle, 800.0, 1500.0, 0.05, 0.07)
  }
}

// A note that slides from one pitch to another as it dies away.
fn tone(
  context: AudioContext,
  wave: OscillatorType,
  from: F64,
  to: F64,
  seconds: F64,
  volume: F64,
) {
  now = context.current_time
  source = OscillatorNode(context, type: wave)
  source.frequency.set_value_at_time(from, now)
  source.frequency.exponential_ramp_to_value_at_time(to, now + seconds)
  source.connect(fading(context, seconds, volume))
  source.start(now)
  source.stop(now + seconds)
}

// A burst of noise round one pitch. Many of them close together make a rip.
fn crackle(context: AudioContext, pitch: F64, seconds: F64, volume: F64) {
  length = (context.sample_rate * seconds).to_int_clamped(1, 48_000)
  buffer = AudioBuffer(length: length, sample_rate: context.sample_rate)
  var rng = random.new(Random.below(1_000_000))
  buffer.copy_to_channel(List.filled_by(length, _ => F32(rng.float() * 2.0 - 1.0)), 0)
  source = AudioBufferSourceNode(context, buffer: buffer)
  filter = BiquadFilterNode(context, type: :bandpass, frequency: pitch, q: 1.2)
  source.connect(filter)
  filter.connect(fading(context, seconds, volume))
  source.start()
}

fn fading(context: AudioContext, seconds: F64, volume: F64) -> GainNode {
  node = GainNode(context)
  node.gain.set_value_at_time(volume, context.current_time)
  node.gain.exponential_ramp_to_value_at_time(0.002, context.current_time + seconds)
  node.connect(outlet_of(context))
  node
}

fn outlet_of(context: AudioContext) -> GainNode {
  if @outlet is some(node) { return node }
  node = GainNode(context)
  node.connect(context.destination)
  @outlet = node
  node
}

fn unplug() {
  if @outlet.take() is some(node) { node.disconnect() }
}
