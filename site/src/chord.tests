// Each number is a count of semitones above C2.
fn chord(semitones: [Int]) -> Chord { Chord(semitones.map(it => Note { semitones: it })) }

test "a chord is named in any voicing" {
  expect chord([0, 19, 28]).name() == "C major"
  expect chord([4, 21, 24, 33]).name() == "A minor"
  expect chord([5, 24, 28, 31, 33]).name() == "Fmaj9"
  expect chord([-5, 14]).name() == "G fifth"
  expect chord([2, 21, 24, 28]).name() == "D7sus2"
  expect chord([0, 12, 24]).name() == "C"
}

test "the bass decides between two names" {
  expect chord([0, 16, 19, 21]).name() == "C6"
  expect chord([-3, 12, 16, 19]).name() == "Am7"
}

test "a chord with no common name is called by its letters" {
  expect chord([14, 0, 13, 12]).name() == "C·C♯·D"
}

test "a chord is spelled from the bottom, with each note once" {
  expect chord([33, 5, 24, 33]).spelling() == "F2 C4 A4"
}

expect chord([]).name() == "Silence"

// The notes go up from C2, an octave apart.
fn name_of(letters: Str) -> Text {
  scale = "C Db D Eb E F Gb G Ab A Bb B".words().list()
  var semitones = List<Int>()
  for octave, letter in letters.words().list() {
    semitones.push(12 * octave + (scale.find(letter) else panic("that isn't a note")))
  }

  chord(semitones).name()
}

// Every quality, as a musician would spell it.
test name_of {
  "C"             => "C"
  "C G"           => "C fifth"
  "C E G"         => "C major"
  "C Eb G"        => "C minor"
  "C Eb Gb"       => "Cdim"
  "C D G"         => "Csus2"
  "C F G"         => "Csus4"
  "C E G B"       => "Cmaj7"
  "C Eb G Bb"     => "Cm7"
  "C E G Bb"      => "C7"
  "C E G A"       => "C6"
  "C Eb G A"      => "Cm6"
  "C E G D"       => "Cadd9"
  "C Eb G D"      => "Cm(add9)"
  "C E F G"       => "Cadd4"
  "C F G Bb"      => "C7sus4"
  "C D G B"       => "Cmaj7sus2"
  "C D G Bb"      => "C7sus2"
  "C G B"         => "Cmaj7(no3)"
  "C Eb G D F"    => "Cm(add9,11)"
  "C E G B D"     => "Cmaj9"
  "C Eb G Bb D"   => "Cm9"
  "C E G Bb D"    => "C9"
  "C E G A D"     => "C6/9"
  "C Eb G Bb D F" => "Cm11"
  "C E G B D A"   => "Cmaj13"
}
