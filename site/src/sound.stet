// The sound of the ground at a subject that you raise, by a step or a follow-up. It's off until
// it's asked for.
import browser
import ./rules/history { Ground }

pub var is_on = false

// A browser allows sound only after a click or a key press, so this is made when it's switched on.
var audio: AudioContext? = none

// The notes of a pentatonic scale in hertz, so that any walk over firm ground makes a tune.
const scale = [293.66, 329.63, 392.0, 440.0, 493.88, 587.33]

// The sound waits for you to land, or as long after a follow-up. This is in seconds.
const landing = 0.45

data Note { frequency: F64, volume: F64, seconds: F64, delay: F64 = landing }

pub fn toggle() {
  @is_on = not @is_on
  if @audio is none and window.supports("AudioContext") { @audio = AudioContext() }
  if @is_on {
    ring(Note { frequency: scale[2], volume: 0.12, seconds: 1.2, delay: 0.0 })
  }
}

pub fn play_ground(ground: Ground, number: Size) {
  if not @is_on { return }
  for note in notes_for(ground, number) { ring(note) }
}

// Firm ground rings. Soft ground growls, and is lower, louder and longer for each link nearer.
fn notes_for(ground: Ground, number: Size) -> List<Note> {
  if ground == :firm {
    frequency = scale[number * 5 % scale.size]
    return [
      Note { frequency, volume: 0.14, seconds: 1.8 },
      Note { frequency: frequency * 1.5, volume: 0.07, seconds: 1.8, delay: landing + 0.16 },
    ]
  }

  // Two tones that are a little apart beat against each other, which is heard as a tremble.
  tremor = F64(ground.tremor)
  low = Note {
    frequency: 220.0 - 35.0 * tremor,
    volume: 0.06 * tremor,
    seconds: 0.6 + 0.6 * tremor,
  }

  [low, Note { ..low, frequency: low.frequency + 3.0 + 1.5 * tremor }]
}

fn ring(note: Note) {
  Note { frequency, volume, seconds, delay } = note
  context = @audio else return
  start = context.current_time + delay
  tone = OscillatorNode(context, frequency: frequency, type: :triangle)
  level = GainNode(context)
  level.gain.set_value_at_time(0.001, start)
  level.gain.exponential_ramp_to_value_at_time(volume, start + 0.03)
  level.gain.exponential_ramp_to_value_at_time(0.001, start + seconds)
  tone.connect(level)
  level.connect(context.destination)
  tone.start(start)
  tone.stop(start + seconds)
}
