// Wind, thunder and bells, all made from noise and plain tones.
import browser
import random
import storage

// Each bolt of a chain rings the next note of this scale, which is given in semitones.
const scale = [0, 3, 5, 7, 10]
const noise_seconds = 3

// A choice that can't be saved still holds while the page is open, which isn't worth a warning.
live muting = storage.slot("muted", false, shows_notice: false)
pub live is_muted = @muting.value

data Speaker { context: AudioContext, volume: GainNode, noise: AudioBuffer }

// A browser allows sound only after a click or a key press, so this is made for the first gust.
var speaker: Speaker? = none

pub fn toggle() { @muting.set(not @is_muted) }

// Muting also cuts off any thunder that's still rolling.
task follow_muting {
  restart on @is_muted

  if @speaker is some(speaker) {
    speaker.volume.gain.value = if @is_muted { 0.0 } else { 1.0 }
  }
}

// A page that's frozen as it's left would otherwise go on with its thunder after Back.
task close_on_leaving {
  loop {
    await Window.wait_for(["pagehide"])
    last = @speaker.take() else continue

    // This fails only if the browser has closed it already.
    await last.context.close() catch _ {}
  }
}

fn Speaker.new() -> Speaker {
  context = AudioContext()
  samples = noise_seconds * context.sample_rate.to_int_clamped(0, 400_000)
  noise = AudioBuffer(length: samples, sample_rate: context.sample_rate)
  var rng = random.new(1)
  noise.copy_to_channel(List.filled_by(samples, _ => F32(2.0 * rng.float() - 1.0)), 0)

  // A long chain piles up thunder, which would clip without the compressor.
  compressor = DynamicsCompressorNode(context)
  volume = GainNode(context)
  volume.connect(compressor)
  compressor.connect(context.destination)
  Speaker { context, volume, noise }
}

fn open_speaker() -> Speaker? {
  if @is_muted { return none }
  if @speaker is none and window.supports("AudioContext") { @speaker = Speaker() }
  @speaker
}

// Lets a source swell for `attack` seconds, and then die away.
fn Speaker.shape(self, source: AudioNode, loudness: F64, attack: F64, seconds: F64) {
  now = @context.current_time
  envelope = GainNode(@context)
  envelope.gain.set_value_at_time(0.0001, now)
  envelope.gain.linear_ramp_to_value_at_time(loudness, now + attack)
  envelope.gain.exponential_ramp_to_value_at_time(0.0001, now + seconds)
  source.connect(envelope)
  envelope.connect(@volume)
}

// Noise, through a filter that sweeps from one frequency to another.
fn Speaker.rush(self, sweep: (F64, F64), loudness: F64, attack: F64, seconds: F64) {
  now = @context.current_time
  source = AudioBufferSourceNode(@context, buffer: @noise)
  filter = BiquadFilterNode(@context, type: :lowpass)
  filter.frequency.set_value_at_time(sweep.0, now)
  filter.frequency.exponential_ramp_to_value_at_time(sweep.1, now + seconds)
  source.connect(filter)
  @shape(filter, loudness, attack, seconds)
  source.start(now)
  source.stop(now + seconds)
}

fn Speaker.ring(self, semitones: Int, attack: F64, seconds: F64) {
  tone =
    OscillatorNode(@context, frequency: 220.0 * (F64(semitones) / 12.0).exp2(), type: :triangle)
  @shape(tone, 0.07, attack, seconds)
  tone.start()
  tone.stop(@context.current_time + seconds)
}

pub fn gust() {
  output = open_speaker() else return
  output.rush((350.0, 1800.0), loudness: 0.16, attack: 0.1, seconds: 0.7)
}

// `bolt` is the bolt's place in its chain, from 0.
pub fn thunder(bolt: Int) {
  output = open_speaker() else return
  output.rush((9000.0, 500.0), loudness: 0.22, attack: 0.004, seconds: 0.45)
  output.rush((260.0, 50.0), loudness: 0.9, attack: 0.06, seconds: 2.8)
  output.ring(12 * (bolt / scale.size) + scale[bolt % scale.size], attack: 0.01, seconds: 1.6)
}

pub fn sunrise() {
  output = open_speaker() else return
  for semitones in [3, 10, 15, 19] { output.ring(semitones, attack: 0.7, seconds: 5.0) }
}
