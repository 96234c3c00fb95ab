test "a root's overtones climb the harmonic series" {
  names = List.filled_by(12, i => nearest_note(Root.c2.hertz(i + 1)).name())
  expect names.join(" ") == "C2 C3 G3 C4 E4 G4 B♭4 C5 D5 E5 F♯5 G5"
}

test "each root is named after its own pitch" {
  for root in Root.all { expect nearest_note(root.hertz(1)).name() == root.label }
}

test "overtones of different roots meet exactly" {
  expect Root.c2.hertz(5).is_near(Root.a2.hertz(3), 0.000001)
  expect Root.f2.hertz(3).is_near(Root.c3.hertz(2), 0.000001)
}

expect nearest_note(440.0).name() == "A4"
