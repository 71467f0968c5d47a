// Synthesizes the player's harp and the Maestro's clarinet.
import browser
import random

// Pitches are MIDI note numbers, and lengths are in milliseconds. A note starts at once and none is
// ever queued, so hushing the clarinet leaves nothing still to come.
pub port Sound {
  play_harp(pitch: Int)
  play_clarinet(pitch: Int, length: Int)
  hush_clarinet()
  wake()
}

pub data Synthesizer {}

pub Synthesizer is Sound {
  fn play_harp(self, pitch: Int) { pluck(frequency_of(pitch)) }

  fn play_clarinet(self, pitch: Int, length: Int) {
    blow(frequency_of(pitch), F64(length) / 1000.0)
  }

  fn hush_clarinet(self) { stop_breath() }
  fn wake(self) { _ = ready_hall() }
}

// An instrument that's connected to `input` is heard with the hall's echo.
data Hall { context: AudioContext, input: AudioNode }

// A browser allows sound only after a press, so the hall is opened for the first note.
var hall: Hall? = none

// The volume of the clarinet's latest note.
var breath: GainNode? = none

fn frequency_of(pitch: Int) -> F64 { 440.0 * 2.0.pow(F64(pitch - 69) / 12.0) }

expect frequency_of(57) == 220.0 and frequency_of(65).to_fixed(2) == "349.23"

// This is none in a browser that has no sound.
fn ready_hall() -> Hall? {
  if @hall is none and window.supports("AudioContext") { @hall = open_hall() }
  open = try @hall
  if open.context.state != :running and is_sound_allowed() { resume(open.context) }
  open
}

fn is_sound_allowed() -> Bool {
  not window.supports("UserActivation") or navigator.user_activation.has_been_active
}

action resume(context: AudioContext) {
  overlap if running

  // If the browser refuses, the next note asks again.
  await context.resume() catch _ { return }
}

fn stop_breath() {
  volume = @breath else return
  volume.gain.set_target_at_time(0, volume.context.current_time, 0.012)
}

fn open_hall() -> Hall {
  context = AudioContext()
  input = GainNode(context)
  echo = ConvolverNode(context, buffer: fading_noise(context))

  // One note passes untouched, and eight keys at once are held down. That takes a sharp knee and a
  // quick attack, since a compressor's usual ones let a chord's first peak through.
  limiter = DynamicsCompressorNode(context, threshold: -6, knee: 3, ratio: 20, attack: 0.001)
  chain([input, limiter, GainNode(context, gain: 0.66), context.destination])
  chain([
    input,
    echo,
    BiquadFilterNode(context, frequency: 3200),
    GainNode(context, gain: 0.3),
    limiter,
  ])
  Hall { context, input }
}

// Noise that dies away is much like a room's answer to a clap.
fn fading_noise(context: AudioContext) -> AudioBuffer {
  size = (context.sample_rate * 1.2).to_int_clamped(1, 1_000_000)
  buffer = context.create_buffer(2, size, context.sample_rate)
  var noise = random.new(1)
  for channel in 0..2 {
    samples =
      List.filled_by(size, i => F32((noise.float() - 0.5) * (1.0 - F64(i) / F64(size)).pow(4.0)))
    buffer.copy_to_channel(samples, channel)
  }

  buffer
}

// A plucked string starts bright, and its higher partials die away first.
fn pluck(frequency: F64) {
  open = ready_hall() else return
  context = open.context
  now = context.current_time
  place = StereoPannerNode(context, pan: -0.3)
  place.connect(open.input)
  for i, loudness in [0.26, 0.11, 0.05, 0.025, 0.012] {
    partial = F64(i + 1)
    tone = OscillatorNode(context, frequency: frequency * partial)
    volume = GainNode(context, gain: 0)
    volume.gain.set_target_at_time(loudness, now, 0.002)
    volume.gain.set_target_at_time(0, now + 0.03, 0.36 / partial)
    chain([tone, volume, place])
    tone.start(now)
    tone.stop(now + 2.5)
  }
}

// A clarinet is mostly odd partials, and brightens as the breath builds.
fn blow(frequency: F64, seconds: F64) {
  open = ready_hall() else return
  context = open.context
  now = context.current_time
  reed = PeriodicWave(context, imag: [0.0, 1.0, 0.06, 0.6, 0.08, 0.32, 0.04, 0.14, 0.02, 0.06])
  tone = OscillatorNode(context, frequency: frequency, periodic_wave: reed)
  bell = BiquadFilterNode(context, frequency: frequency * 1.5)
  bell.frequency.set_target_at_time(frequency * 2.0 + 1200.0, now, 0.05)
  swell = GainNode(context, gain: 0)
  swell.gain.set_target_at_time(0.2, now, 0.018)
  swell.gain.set_target_at_time(0, now + seconds * 0.8, seconds * 0.08)
  volume = GainNode(context)
  chain([tone, bell, swell, volume, StereoPannerNode(context, pan: 0.3), open.input])
  tone.start(now)
  tone.stop(now + seconds * 1.4)
  stop_breath()
  @breath = volume
}

fn chain(nodes: [AudioNode]) {
  for i in 1..nodes.size { nodes[i - 1].connect(nodes[i]) }
}
