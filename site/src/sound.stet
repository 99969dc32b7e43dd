// A knock as each paddle digs in, a drum when they heave together, and the crowd's claps.
import browser
import shading
import ./hearing { Heard }

const clap_samples = 6000

pub var is_on = false

// A browser allows sound only after a click, so this is made when it's first turned on.
var speaker: Speaker? = none

data Speaker { context: AudioContext, clap: AudioBuffer }

pub fn toggle() {
  if @speaker is none and window.supports("AudioContext") {
    @speaker = Speaker { context: AudioContext(), clap: record_clap() }
  }

  @is_on = @speaker is not none and not @is_on
}

// A clap is a burst of noise that dies away quickly.
fn record_clap() -> AudioBuffer {
  clap = AudioBuffer(length: clap_samples, sample_rate: 44_100)
  clap.copy_to_channel(
    List.filled_by(clap_samples, k => (shading.random(k) * 2 - 1) * (F32(k) / -600).exp()),
    0,
  )
  clap
}

pub fn play(heard: Heard) {
  if not @is_on { return }
  output = @speaker else return
  match heard.paddles {
    :nothing => {}
    :dig => output.strike(260.0, 0.09, 0.12)
    :heave => output.strike(120.0, 0.4, 0.5)
  }

  if heard.claps > 0.03 { output.play_clap(heard.claps * 0.6) }
}

// The pitch falls as the note fades, as a drum's does.
fn Speaker.strike(self, frequency: F64, loudness: F64, seconds: F64) {
  now = @context.current_time
  (tone, volume) = (OscillatorNode(@context), GainNode(@context))
  tone.frequency.set_value_at_time(frequency, now)
  tone.frequency.exponential_ramp_to_value_at_time(frequency / 2.0, now + seconds)
  volume.gain.set_value_at_time(loudness, now)
  volume.gain.exponential_ramp_to_value_at_time(0.001, now + seconds)
  tone.connect(volume)
  volume.connect(@context.destination)
  tone.start(now)
  tone.stop(now + seconds)
}

// No two pairs of hands have quite the same pitch.
fn Speaker.play_clap(self, loudness: F64) {
  burst = AudioBufferSourceNode(@context, buffer: @clap)
  hands = BiquadFilterNode(@context, type: :bandpass, q: 1.4, frequency: 900 + Random.below(1100))
  volume = GainNode(@context, gain: loudness)
  burst.connect(hands)
  hands.connect(volume)
  volume.connect(@context.destination)
  burst.start()
}
