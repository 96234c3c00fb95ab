fn at(column: field.Column) -> Plot { Plot { column, row: 2 } }

// Four panels in a row, with a small storm over the second.
fn stormy_row(flowers: [Flower], has_bypass: Bool) -> Garden {
  var farm = Farm()
  for column, flower in flowers {
    farm.wire(at(column), flower)
    farm.set_bypass(at(column), has_bypass)
  }

  Garden { farm, clouds: [Cloud(:storm, at(1).center())] }
}

test "one long chain falls into a hole" {
  tones = stormy_row([:poppy, :poppy, :poppy, :poppy], false).tones(Drift())
  expect total_watts(tones) == 0 and chord_of(tones).name() == "Silence"
}

test "separate chains only fade" {
  tones = stormy_row([:poppy, :poppy, :mint, :mint], false).tones(Drift())
  expect total_watts(tones) == 200 and chord_of(tones).spelling() == "C3"
}

test "bypasses step the tone down its overtones, until the cloud has gone" {
  garden = stormy_row([:poppy, :poppy, :poppy, :poppy], true)
  expect total_watts(garden.tones(Drift())) == 300
  expect chord_of(garden.tones(Drift())).spelling() == "G3"

  later = Drift().after(Wind {}, 20_000)
  expect total_watts(garden.tones(later)) == 400
  expect chord_of(garden.tones(later)).spelling() == "C4"
}

test "a loose panel gives nothing" {
  var farm = Farm()
  farm.lay(at(0))
  expect Garden { farm }.tones(Drift()).is_empty()
}
