// The chains' tones, and the chord and the power that they add up to.
import ./chord { Chord }
import ./circuit { Arrangement }
import ./farm { Flower }
import ./pitch { Root }

// What one chain is playing.
pub data Tone { key flower: Flower, root: Root, arrangement: Arrangement }
  where arrangement.is_active.size <= farm.longest_chain

pub fn Tone.overtone(self) -> Size { @arrangement.overtone() }

pub fn Tone.panel_count(self) -> Size { @arrangement.is_active.size }

pub fn Tone.watts(self) -> Int { @arrangement.watts() }

pub fn Tone.is_silent(self) -> Bool { @watts() == 0 }

pub fn Tone.hertz(self) -> F64 { @root.hertz(@overtone()) }

pub fn Tone.note(self) -> pitch.Note { pitch.nearest_note(@hertz()) }

pub fn chord_of(tones: [Tone]) -> Chord {
  // It has the note of each chain that has power, however little, and no others.
  claim every tone in tones { tone.watts() == 0 or result.notes.has(tone.note()) }
  claim every note in result.notes {
    any tone in tones { tone.watts() != 0 and tone.note() == note }
  }

  Chord(tones.filter(tone => not tone.is_silent()).map(tone => tone.note()))
}

// Separate chains add together.
pub fn total_watts(tones: [Tone]) -> Int {
  require tones.size <= Flower.all.size
  claim never panics
  claim result == tones.sum(tone => {
    tone.arrangement.is_active.count(active => active) * tone.arrangement.current
  })

  tones.sum(tone => tone.watts())
}

pub fn watts_in_full_sun(tones: [Tone]) -> Int {
  tones.sum(tone => tone.panel_count() * circuit.full_sun)
}
