// The notes that sound together, and the name that a musician would give them.
import ./pitch { Note }

// The notes go from low to high, and none is there twice.
pub type Chord { pub readonly notes: List<Note> }

pub fn Chord.new(notes: [Note]) -> Chord {
  var distinct = notes.sorted_by(note => note.semitones)
  distinct.dedup()
  Chord { notes: distinct }
}

// `steps` are the semitones above the chord's root, within one octave. A bare fifth is spelled out,
// since "C5" would read as a note.
table Quality             | suffix: Str  | steps: List<Int> {
  unison                  | ""           | [0]
  fifth                   | " fifth"     | [0, 7]
  major                   | " major"     | [0, 4, 7]
  minor                   | " minor"     | [0, 3, 7]
  diminished              | "dim"        | [0, 3, 6]
  suspended_second        | "sus2"       | [0, 2, 7]
  suspended_fourth        | "sus4"       | [0, 5, 7]
  major_seventh           | "maj7"       | [0, 4, 7, 11]
  minor_seventh           | "m7"         | [0, 3, 7, 10]
  seventh                 | "7"          | [0, 4, 7, 10]
  sixth                   | "6"          | [0, 4, 7, 9]
  minor_sixth             | "m6"         | [0, 3, 7, 9]
  added_ninth             | "add9"       | [0, 2, 4, 7]
  minor_added_ninth       | "m(add9)"    | [0, 2, 3, 7]
  added_fourth            | "add4"       | [0, 4, 5, 7]
  suspended_seventh       | "7sus4"      | [0, 5, 7, 10]
  suspended_major_seventh | "maj7sus2"   | [0, 2, 7, 11]
  suspended_ninth         | "7sus2"      | [0, 2, 7, 10]
  open_major_seventh      | "maj7(no3)"  | [0, 7, 11]
  minor_added_eleventh    | "m(add9,11)" | [0, 2, 3, 5, 7]
  major_ninth             | "maj9"       | [0, 2, 4, 7, 11]
  minor_ninth             | "m9"         | [0, 2, 3, 7, 10]
  ninth                   | "9"          | [0, 2, 4, 7, 10]
  six_nine                | "6/9"        | [0, 2, 4, 7, 9]
  minor_eleventh          | "m11"        | [0, 2, 3, 5, 7, 10]
  major_thirteenth        | "maj13"      | [0, 2, 4, 7, 9, 11]
}

// Where several names fit, as C6 and Am7 do, the lowest root wins. A chord that has no common name
// is called by its letters.
pub fn Chord.name(self) -> Text {
  if @notes.is_empty() { return "Silence" }
  for root in @notes {
    steps = @steps_above(root)
    if Quality.all.first_where(quality => quality.steps == steps) is some(quality) {
      return "{root.letter()}{quality.suffix}"
    }
  }

  var letters = List<Text>()
  for note in @notes {
    if not letters.has(note.letter()) { letters.push(note.letter()) }
  }

  letters.join("·")
}

// The notes in full, as in "F2 C4 A4".
pub fn Chord.spelling(self) -> Text { @notes.map(note => note.name()).join(" ") }

fn Chord.steps_above(self, root: Note) -> List<Int> {
  var steps = @notes.map(note => (note.semitones - root.semitones).floor_mod(12)).sorted()
  steps.dedup()
  steps
}
