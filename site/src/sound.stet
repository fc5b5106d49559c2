// The school piano, the cameras and the applause.
import browser
import storage
import ./song { Beat }

live muted = storage.slot("eclipse-muted", false)
pub live is_on = not @muted.value

var audio: AudioContext? = none

pub fn toggle() {
  @muted.set(@is_on)
  wake()
}

// Closing the context cuts off all that's sounding or still to come, and `wake` makes a new one.
// It's a task because Mute may have been pressed in another tab.
task fall_silent {
  run while not @is_on

  context = @audio.take() else return
  await context.close() catch _ { return }  // It was closed already.
}

// A browser allows sound only after a press, and a finger's press counts only once it's lifted.
pub action wake() {
  overlap if running

  if not @is_on { return }
  if @audio is none and window.supports("AudioContext") { @audio = AudioContext() }
  context = @audio else return
  await context.resume() catch _ { return }  // The game goes on in silence.
}

// Sounds that are made before the browser allows them would pile up, and all play at once.
fn speaker(can_wait: Bool = false) -> AudioContext? {
  context = try @audio
  if @is_on and (can_wait or context.state == :running) { context } else { none }
}

pub fn play_beat(beat: Beat) {
  context = speaker(can_wait: beat == 0) else return
  if song.note_on(beat) is some(note) { strike(context, note, loudness: 0.2, seconds: 1.4) }
  if song.bass_on(beat) is some(note) { strike(context, note, loudness: 0.14, seconds: 1.8) }
}

// Each eclipse rings a step higher than the last, on a scale that can't clash with the tune.
pub fn play_shutter(eclipse_count: Int) {
  context = speaker() else return
  pentatonic = [12, 14, 16, 19, 21, 24, 26, 28]
  strike(context, pentatonic[(eclipse_count - 1) % 8], loudness: 0.08, seconds: 0.5)
  snap(context, delay: 0.0, pitch: 4200.0, loudness: 0.3)
  snap(context, delay: 0.06, pitch: 3000.0, loudness: 0.2)
}

pub fn play_applause(happy_parents: Int) {
  context = speaker() else return
  for _ in 0..12 + happy_parents * 6 {
    delay = F64(Random.below(2400)) / 1000.0
    snap(context, delay, pitch: F64(900 + Random.below(1400)), loudness: 0.4 - delay * 0.13)
  }
}

const middle_c = 261.63

fn strike(context: AudioContext, semitones: Int, loudness: F64, seconds: F64) {
  frequency = middle_c * (F64(semitones) / 12.0).exp2()
  now = context.current_time
  volume = fade(context, now, loudness, seconds)

  // The piano hasn't been tuned for years, so a note's two strings disagree.
  for cents in [-5, 5] {
    wire = OscillatorNode(context, frequency: frequency, detune: cents, type: :triangle)
    wire.connect(volume)
    wire.start(now)
    wire.stop(now + seconds)
  }
}

// A short burst of noise, which serves for a shutter or a clap.
fn snap(context: AudioContext, delay: F64, pitch: F64, loudness: F64) {
  at = context.current_time + delay
  source = AudioBufferSourceNode(context, buffer: noise(context))
  filter = BiquadFilterNode(context, type: :bandpass, frequency: pitch)
  source.connect(filter)
  filter.connect(fade(context, at, loudness, 0.08))
  source.start(at)
}

var made_noise: AudioBuffer? = none

fn noise(context: AudioContext) -> AudioBuffer {
  if @made_noise is some(buffer) { return buffer }

  buffer = AudioBuffer(length: 4096, sample_rate: context.sample_rate)
  samples = List.filled_by(4096, _ => F32(Random.below(2001) - 1000) / 1000.0)
  buffer.copy_to_channel(Float32Array(samples), 0)
  @made_noise = buffer
  buffer
}

fn fade(context: AudioContext, start: F64, loudness: F64, seconds: F64) -> GainNode {
  volume = GainNode(context, gain: 0)
  volume.gain.set_value_at_time(0.0, start)
  volume.gain.linear_ramp_to_value_at_time(loudness, start + 0.004)
  volume.gain.exponential_ramp_to_value_at_time(0.001, start + seconds)
  volume.connect(context.destination)
  volume
}
