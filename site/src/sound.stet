// The sounds of pencil and paper, which are all made from filtered noise, and a chime.
import browser
import random
import storage

live setting = storage.slot("sound", true)
pub live is_on = @setting.value

// Every sound starts here, where a test can listen. The times are seconds on the context's clock.
pub port Sounds {
  play(source: AudioScheduledSourceNode, start: F64, stop: F64)
}

pub data BrowserSounds {}

pub BrowserSounds is Sounds {
  fn play(self, source: AudioScheduledSourceNode, start: F64, stop: F64) {
    source.start(start)
    source.stop(stop)
  }
}

data Speaker { context: AudioContext, noise: AudioBuffer }

// A browser allows sound only after a click or a key press, so this is made for the first sound.
var made_speaker: Speaker? = none

pub fn toggle() { @setting.set(not @is_on) }

pub fn scratch(length: Duration, is_hard: Bool) {
  if is_hard { hiss(1700.0, 0.2, length) } else { hiss(3800.0, 0.07, length) }
}

pub fn bump() { hiss(220.0, 0.6, 90ms) }

pub fn rip() { hiss(1300.0, 0.3, 400ms, pulses: 16) }

pub fn scribble(length: Duration) { hiss(2800.0, 0.08, length, pulses: 9) }

pub action rub() {
  skip if running

  hiss(2800.0, 0.06, 140ms)
  await sleep(90ms)
}

pub fn chime(delay: Duration) {
  Speaker { context, .. } = speaker() else return
  for i, frequency in [523.25, 659.25, 783.99, 1046.5] {
    start = context.current_time + seconds(delay) + 0.09 * F64(i)
    tone = OscillatorNode(context, frequency: frequency, type: :triangle)
    volume = GainNode(context, gain: 0)
    volume.gain.set_value_at_time(0.08, start)
    volume.gain.exponential_ramp_to_value_at_time(0.001, start + 0.8)
    tone.connect(volume)
    volume.connect(context.destination)
    Sounds.play(tone, start, start + 0.8)
  }
}

fn hiss(frequency: F64, loudness: F64, length: Duration, pulses: Int = 1) {
  Speaker { context, noise } = speaker() else return
  now = context.current_time
  volume = GainNode(context, gain: 0)
  volume.gain.set_value_at_time(0, now)
  pulse = seconds(length) / F64(pulses)
  for i in 0..pulses {
    volume.gain.linear_ramp_to_value_at_time(loudness, now + pulse * (F64(i) + 0.35))
    volume.gain.linear_ramp_to_value_at_time(0, now + pulse * F64(i + 1))
  }

  source = AudioBufferSourceNode(context, buffer: noise, loop_value: true)
  band = BiquadFilterNode(context, frequency: frequency, type: :bandpass)
  source.connect(band)
  band.connect(volume)
  volume.connect(context.destination)
  Sounds.play(source, now, now + seconds(length))
}

fn seconds(length: Duration) -> F64 { F64(length.ms()) / 1000.0 }

fn speaker() -> Speaker? {
  // With the sound off, there's nothing to make one with.
  claim if not old @is_on { result is none }

  if not @is_on or not window.supports("AudioContext") { return none }
  if @made_speaker is none {
    @made_speaker = Speaker { context: AudioContext(), noise: white_noise() }
  }

  @made_speaker
}

fn white_noise() -> AudioBuffer {
  samples = 44_100
  var rng = random.new(0)
  noise = AudioBuffer(length: samples, sample_rate: samples)
  noise.copy_to_channel(List.filled_by(samples, _ => F32(2.0 * rng.float() - 1.0)), 0)
  noise
}
