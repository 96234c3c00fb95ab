// Each number is a count of semitones above C2.
fn chord(semitones: [Int]) -> Chord { Chord(semitones.map(it => Note { semitones: it })) }

test "a chord is named in any voicing" {
  expect chord([0, 19, 28]).name() == "C major"
  expect chord([4, 21, 24, 33]).name() == "A minor"
  expect chord([5, 24, 28, 31, 33]).name() == "Fmaj9"
  expect chord([-5, 14]).name() == "G fifth"
  expect chord([2, 21, 24, 28]).name() == "D7sus2"
  expect chord([0, 12, 24]).name() == "C"
}

test "the bass decides between two names" {
  expect chord([0, 16, 19, 21]).name() == "C6"
  expect chord([-3, 12, 16, 19]).name() == "Am7"
}

test "a chord with no common name is called by its letters" {
  expect chord([14, 0, 13, 12]).name() == "C·C♯·D"
}

test "a chord is spelled from the bottom, with each note once" {
  expect chord([33, 5, 24, 33]).spelling() == "F2 C4 A4"
}

expect chord([]).name() == "Silence"
