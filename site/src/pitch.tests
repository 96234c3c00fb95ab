test "a root's overtones climb the harmonic series" {
  names = List.filled_by(12, i => nearest_note(Root.c2.hertz(i + 1)).name())
  expect names.join(" ") == "C2 C3 G3 C4 E4 G4 B♭4 C5 D5 E5 F♯5 G5"
}

test "each root is named after its own pitch" {
  for root in Root.all { expect nearest_note(root.hertz(1)).name() == root.label }
}

test "overtones of different roots meet exactly" {
  expect Root.c2.hertz(5).is_near(Root.a2.hertz(3), 0.000001)
  expect Root.f2.hertz(3).is_near(Root.c3.hertz(2), 0.000001)
}

expect nearest_note(440.0).name() == "A4"

test "the roots are in whole ratios to C" {
  (root, overtone, overtone_of_c) = each(
    (Root.f1, 3, 2),
    (Root.g1, 4, 3),
    (Root.a1, 6, 5),
    (Root.d2, 8, 9),
    (Root.e2, 4, 5),
    (Root.f2, 3, 4),
    (Root.g2, 2, 3),
    (Root.a2, 3, 5),
    (Root.c3, 1, 2),
  )
  expect root.hertz(overtone).is_near(Root.c2.hertz(overtone_of_c), 0.000001)
}
