import ./cloud { Cloud }
import ./farm { Farm }
import ./field { Plot, Point }
import ./pitch { Root }
import ./samples { Sample }
import ./wind { Wind }

// Three panels are at x = 535, 645 and 755. A storm starts at x = 400 and moves 60 units a second.
// It darkens a panel from 84 units away, and blacks it out from 65.
fn approaching_storm(has_bypass: Bool) -> Forecast {
  var farm = Farm()
  for column in 3..6 { farm.wire(Plot { column, row: 2 }, :poppy) }
  farm.set_chain_bypasses(:poppy, has_bypass)
  storm = Cloud(:storm, Point { x: 400, y: 350 })
  Forecast(Garden { farm, clouds: [storm], wind: Wind { strength: 10 } }, Drift(), 1000, 40)
}

test "a hole is forecast as silence, and as a break in the ribbon" {
  forecast = approaching_storm(false)
  passages = forecast.passages().map(it => (it.from, it.to, it.chord.spelling()))

  // The storm reaches each panel before it has left the last.
  expect passages == [(1000, 2250, "G3"), (2250, 8250, ""), (8250, 11_000, "G3")]
  expect forecast.ribbons(:poppy).map(it => (it.from, it.to())) == [(1000, 2250), (8250, 11_000)]
  expect forecast.ribbons(:poppy)[0].shares.map(it => it.own) == [300, 300, 300, 300, 147]
}

test "bypasses are forecast as steps, with no break" {
  ribbons = approaching_storm(true).ribbons(:poppy)
  expect ribbons.map(it => it.overtone) == [3, 2, 1, 2, 1, 2, 3]
  for i in 1..ribbons.size { expect ribbons[i].from == ribbons[i - 1].to() }
}

test "two voicings of a chord are two passages, under one name" {
  passages = approaching_storm(true).passages()
  expect passages.map(it => it.chord.spelling()).join(" ") == "G3 C3 C2 C3 C2 C3 G3"
  expect joined_by_name(passages).map(it => (it.chord.name(), it.to))
    == [("G", 2000), ("C", 8250), ("G", 11_000)]
}

expect approaching_storm(true).ribbons(:mint).is_empty()

test "each step of each chain is on one ribbon, at its pitch and power, unless it's silent" (
  sample: Sample,
  wind: Wind,
  drift: Drift,
) {
  forecast = Forecast(Garden { ..sample.garden(), wind }, drift, 1000, 40)
  for flower in Flower.all {
    var drawn = List<(Int, Int, F64, Int)>(), played = List<(Int, Int, F64, Int)>()
    for ribbon in forecast.ribbons(flower) {
      for i, share in ribbon.shares {
        drawn.push((ribbon.from + 250 * i, ribbon.overtone, ribbon.hertz, share.own))
      }
    }

    for i, tones in forecast.steps {
      tone = tones.first_where(it => it.flower == flower and it.watts() > 0) else continue
      played.push((1000 + 250 * i, tone.overtone(), tone.hertz(), tone.watts()))
    }

    expect drawn == played
  }
}

test "each of three chains on one note has its own place in the stack" {
  var farm = Farm()
  for row, (flower, root, length) in [
    (Flower.poppy, Root.c2, 4),
    (Flower.marigold, Root.f2, 3),
    (Flower.daisy, Root.c3, 2),
  ] {
    for column in 0..length { farm.wire(Plot { column, row }, flower) }
    farm.tune(flower, root)
  }

  forecast = Forecast(Garden { farm }, Drift(), 0, 1)
  shares = farm.flowers().map(flower => forecast.ribbons(flower)[0].shares[0])
  expect shares.map(it => (it.before, it.own, it.after))
    == [(0, 400, 500), (400, 300, 200), (700, 200, 0)]
}
