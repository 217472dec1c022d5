// The game's sounds, each of which is one or more sliding notes.
import browser
import storage
import ./rules/material { Material }
import ./rules/run { Event }

live muted = storage.slot("muted", false)
pub live is_muted = @muted.value

var audio: AudioContext? = none

pub fn toggle() { @muted.set(not @is_muted) }

// A browser allows sound only after a click or a key press, so this is called from one.
pub fn wake() {
  if @audio is none and window.supports("AudioContext") { @audio = AudioContext() }
}

data Note { from: F64, to: F64, seconds: F64, volume: F64, delay: F64 = 0.0 }

table pitch(material: Material) -> F64 {
  :snow => 520.0
  :mud  => 130.0
  :clay => 760.0
  :sand => 980.0
}

// `depth` is the thickness of the side, so the ticks of gathering rise as the coat fills up.
fn notes_for(event: Event, depth: Int) -> List<Note> {
  match event.change {
    :gathered(material) => {
      from = pitch(material) * (1.0 + F64(depth) * 0.06)
      [Note { from, to: from * 1.2, seconds: 0.05, volume: 0.035 }]
    }
    :washed(_) => [Note { from: 400.0, to: 900.0, seconds: 0.07, volume: 0.04 }]
    :baked => [Note { from: 1300.0, to: 1500.0, seconds: 0.12, volume: 0.05 }]
    :melted => []
    :bounced(impact) => match impact.chipped {
      some(material) => [Note { from: pitch(material), to: 90.0, seconds: 0.11, volume: 0.14 }]
      none => [Note { from: 190.0, to: 420.0, seconds: 0.14, volume: 0.1 }]
    }
    :struck(_, impact) => {
      thump = Note { from: 170.0, to: 45.0, seconds: 0.22, volume: 0.3 }
      groan = Note { from: 620.0, to: 210.0, seconds: 0.3, volume: 0.16 }
      chime = Note { from: 880.0, to: 885.0, seconds: 0.2, volume: 0.06, delay: 0.04 }
      [thump, if impact.bruise > 0 { groan } else { chime }]
    }
  }
}

pub fn play_event(event: Event, depth: Int) {
  for note in notes_for(event, depth) { play(note) }
}

// The tune is a note longer for each ribbon.
pub fn play_fanfare(ribbons: Int) {
  for beat, hertz in [392.0, 523.3, 659.3, 784.0, 1046.5][..ribbons + 2] {
    play(Note { from: hertz, to: hertz, seconds: 0.6, volume: 0.14, delay: F64(beat) * 0.13 })
  }
}

fn play(note: Note) {
  if @is_muted { return }
  context = @audio else return
  start = context.current_time + note.delay
  tone = OscillatorNode(context, type: :triangle)
  tone.frequency.set_value_at_time(note.from, start)
  tone.frequency.exponential_ramp_to_value_at_time(note.to, start + note.seconds)
  loudness = GainNode(context)
  loudness.gain.set_value_at_time(note.volume, start)
  loudness.gain.exponential_ramp_to_value_at_time(0.001, start + note.seconds)
  tone.connect(loudness)
  loudness.connect(context.destination)
  tone.start(start)
  tone.stop(start + note.seconds)
}
