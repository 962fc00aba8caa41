// The music. The player's own keys play it, so it keeps their time and never hints at a call.
import browser
import ./calls { Call }

pub var is_muted = false

// A browser allows sound only after a click or a key press, so this is made for the first note.
var audio: AudioContext? = none
var is_downbeat = true

pub fn toggle_mute() { @is_muted = not @is_muted }

// These are G, A, B and D, which sound well in any order.
table pitch(call: Call) -> F64 {
  :circle => 392.0
  :swing  => 440.0
  :star   => 493.88
  :dosido => 587.33
}

// Plays a banjo roll over a bass that walks between G and D.
pub fn step(call: Call) {
  pluck(pitch(call), 0.0, 0.16)
  pluck(293.66, 0.13, 0.06)
  pluck(784.0, 0.26, 0.04)
  bass = if @is_downbeat { 98.0 } else { 73.42 }
  play(Note { from: bass, to: bass, seconds: 0.4, volume: 0.4 })
  @is_downbeat = not @is_downbeat
}

pub fn cheer() {
  for i, note in [587.33, 784.0, 987.77, 1174.66] { pluck(note, 0.15 + 0.07 * F64(i), 0.08) }
}

pub const thud = Note { from: 140.0, to: 60.0, seconds: 0.14, volume: 0.35 }

pub fn stumble() { play(thud) }

pub fn hiccup() {
  play(Note { from: 280.0, to: 1500.0, seconds: 0.16, volume: 0.5 })
}

// A note slides from one frequency to another as it dies away.
pub data Note {
  from: F64,
  to: F64,
  seconds: F64,
  volume: F64,
  delay: F64 = 0.0,
  is_bright: Bool = false,
}

fn pluck(frequency: F64, delay: F64, volume: F64) {
  play(Note { from: frequency, to: frequency, seconds: 0.45, volume, delay, is_bright: true })
}

fn play(note: Note) {
  if not @is_muted { Speaker.play(note) }
}

// This is a port so that a test can listen.
pub port Speaker {
  play(note: Note)
}

pub data WebAudio {}

pub WebAudio is Speaker {
  fn play(self, note: Note) { synthesize(note) }
}

fn synthesize(note: Note) {
  if @audio is none and window.supports("AudioContext") { @audio = AudioContext() }
  context = @audio else return
  start = context.current_time + note.delay
  end = start + note.seconds

  tone = OscillatorNode(context, type: if note.is_bright { :sawtooth } else { :triangle })
  tone.frequency.set_value_at_time(note.from, start)
  tone.frequency.exponential_ramp_to_value_at_time(note.to, end)

  // A string loses its overtones first, which is most of what makes it sound plucked.
  filter = BiquadFilterNode(context)
  filter.frequency.set_value_at_time(5000.0, start)
  filter.frequency.exponential_ramp_to_value_at_time(note.to * 1.5, end)

  volume = GainNode(context)
  volume.gain.set_value_at_time(note.volume, start)
  volume.gain.exponential_ramp_to_value_at_time(0.001, end)

  tone.connect(filter)
  filter.connect(volume)
  volume.connect(context.destination)
  tone.start(start)
  tone.stop(end)
}
