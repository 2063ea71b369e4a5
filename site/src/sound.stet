// The fiddle and the thump of the hat, for a player who turns them on.
import browser

// A browser allows sound only after a click, so this is made when the player asks for sound.
var audio: AudioContext? = none

pub live is_on = @audio is not none

pub action toggle() {
  overlap if running

  if @audio.take() is some(context) {
    await context.close()
  } else if window.supports("AudioContext") {
    @audio = AudioContext()
  }
}

// A tune in the manner of a halling, in semitones above D, with the raised fourth of Hardanger
// fiddle music. There's one phrase to each dancer's turn in the show.
const phrases = [
  [7, 12, 12, 11, 9, 7, 6, 7, 9, 7, 6, 4, 2, 4, 0, 0],
  [0, 4, 7, 7, 6, 7, 9, 6, 7, 11, 14, 11, 12, 7, 12, 12],
]

const note_length = 175ms
pub const phrase_length = note_length * phrases[0].size

pub fn play_fiddle(turn: Size) {
  for i, semitones in phrases[turn % phrases.size] {
    start = F64((note_length * i).ms()) / 1000.0
    is_on_beat = i % 4 == 0
    play(Note { semitones, start, length: 0.24, volume: if is_on_beat { 0.1 } else { 0.06 } })

    // On the beat, the bow catches an open string and the fiddler's foot comes down.
    if is_on_beat {
      play(Note { semitones: -5, start, length: 0.7, volume: 0.04 })
      play(Note { semitones: -27, start, length: 0.12, volume: 0.3, is_bowed: false })
    }
  }
}

pub fn play_verdict(is_hit: Bool) {
  for i, semitones in if is_hit { [-17, 12, 19] } else { [-3, -6, -10] } {
    play(Note { semitones, start: 0.08 * F64(i), length: 0.3, volume: 0.18, is_bowed: false })
  }
}

// The times are in seconds from now.
data Note { semitones: Int, start: F64, length: F64, volume: F64, is_bowed: Bool = true }

const d_above_middle_c = 293.66

fn play(note: Note) {
  context = @audio else return
  start = context.current_time + note.start
  frequency = d_above_middle_c * (F64(note.semitones) / 12.0).exp2()
  tone = OscillatorNode(
    context,
    frequency: frequency,
    type: if note.is_bowed { :sawtooth } else { :triangle },
  )
  softener = BiquadFilterNode(context, frequency: 2400.0, type: :lowpass)
  envelope = GainNode(context, gain: 0.0)
  envelope.gain.set_value_at_time(0.0, start)
  envelope.gain.linear_ramp_to_value_at_time(note.volume, start + 0.02)
  envelope.gain.linear_ramp_to_value_at_time(0.0, start + note.length)
  tone.connect(softener)
  softener.connect(envelope)
  envelope.connect(context.destination)
  tone.start(start)
  tone.stop(start + note.length)
}
