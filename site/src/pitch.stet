// The pitches that chains play, and what to call them.
import bytes { Bytes }
import json { Json }

const low_c_hertz = 65.406

// A chain's root is its first overtone. The roots are tuned in whole ratios to C, so that overtones
// of different roots often land on exactly the same pitch.
pub table Root | label: Str | ratio: F64 {
  f1           | "F1"       | 2.0 / 3.0
  g1           | "G1"       | 3.0 / 4.0
  a1           | "A1"       | 5.0 / 6.0
  c2           | "C2"       | 1.0
  d2           | "D2"       | 9.0 / 8.0
  e2           | "E2"       | 5.0 / 4.0
  f2           | "F2"       | 4.0 / 3.0
  g2           | "G2"       | 3.0 / 2.0
  a2           | "A2"       | 5.0 / 3.0
  c3           | "C3"       | 2.0
}

pub Root is Json
pub Root is Bytes

pub fn Root.hertz(self, overtone: Int) -> F64 { low_c_hertz * @ratio * F64(overtone) }

pub proof fn an_overtone_is_a_multiple_of_its_root(root: Root, overtone: Int) {
  require 1 <= overtone <= 12
  claim root.hertz(overtone) == root.hertz(1) * F64(overtone) by {
    cases root
    cases overtone
  }

  claim 40.0 < root.hertz(overtone) < 1600.0

  prove 0.66 <= root.ratio <= 2.0 by { cases root }
  prove 43.0 <= root.hertz(1) <= 131.0 by { cases root }
  prove 1.0 <= F64(overtone) <= 12.0
}

// How far a pitch is above C2, in semitones. It may fall between two keys of a piano.
pub fn semitones(hertz: F64) -> F64 { 12.0 * (hertz / low_c_hertz).log2() }

// A key of a piano, counted in semitones from C2.
pub data Note { semitones: Int }

pub fn nearest_note(hertz: F64) -> Note {
  Note { semitones: semitones(hertz).round().to_int() else panic("a pitch has to be above zero") }
}

const letters: List<Text> = ["C", "C♯", "D", "E♭", "E", "F", "F♯", "G", "A♭", "A", "B♭", "B"]

// The note's name without its octave.
pub fn Note.letter(self) -> Text { letters[@semitones.floor_mod(12)] }

pub fn Note.name(self) -> Text { "{@letter()}{@semitones.floor_div(12) + 2}" }
