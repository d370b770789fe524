// Every sound is made on the spot, from tones and noise.
import browser
import random
import storage
import ./cues { Cue }

live muted = storage.slot("do-not-shake.muted", false)
pub live is_on = not @muted.value

var audio: AudioContext? = none

pub fn toggle() { @muted.set(@is_on) }

// A browser allows sound only in answer to a click or a key, so each tilt calls this.
pub fn wake() {
  if @is_on and @audio is none and window.supports("AudioContext") { @audio = AudioContext() }
}

pub fn play(cue: Cue) {
  if not @is_on { return }
  context = @audio else return
  match cue {
    :clink(fizz) => {
      pitch = 1150.0 * 1.12.powi(fizz)
      tone(context, pitch, pitch, 0.25, 0.1)
      tone(context, pitch * 2.7, pitch * 2.7, 0.1, 0.04)
    }
    :squelch => tone(context, 260.0, 70.0, 0.2, 0.25)
    :hiss => noise(context, 7000.0, 0.6, 0.06)
    :pop => {
      tone(context, 620.0, 90.0, 0.13, 0.45)
      noise(context, 2600.0, 1.1, 0.25)
    }
    :bell => for pitch in [1568.0, 1976.0, 3136.0] { tone(context, pitch, pitch, 1.6, 0.07) }
  }
}

fn tone(context: AudioContext, from: F64, to: F64, seconds: F64, loudness: F64) {
  now = context.current_time
  wave = OscillatorNode(context, type: :sine)
  wave.frequency.set_value_at_time(from, now)
  wave.frequency.exponential_ramp_to_value_at_time(to, now + seconds)
  wave.connect(fade(context, seconds, loudness))
  wave.start(now)
  wave.stop(now + seconds)
}

fn noise(context: AudioContext, pitch: F64, seconds: F64, loudness: F64) {
  var dice = random.new(1)
  samples = List.filled_by(12_000, _ => F32(dice.float() * 2.0 - 1.0))
  buffer = context.create_buffer(1, samples.size, context.sample_rate)
  buffer.copy_to_channel(samples, 0)
  source = AudioBufferSourceNode(context, buffer: buffer)
  source.loop = true
  filter = BiquadFilterNode(context, type: :bandpass, frequency: pitch)
  source.connect(filter)
  filter.connect(fade(context, seconds, loudness))
  source.start(context.current_time)
  source.stop(context.current_time + seconds)
}

fn fade(context: AudioContext, seconds: F64, loudness: F64) -> GainNode {
  volume = GainNode(context)
  volume.gain.set_value_at_time(loudness, context.current_time)
  volume.gain.exponential_ramp_to_value_at_time(0.001, context.current_time + seconds)
  volume.connect(context.destination)
  volume
}
