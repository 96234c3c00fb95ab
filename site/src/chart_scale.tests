import ./farm { Farm, Flower }
import ./field { Plot }
import ./garden { Garden }
import ./pitch { Root }
import ./wind { Drift }

type Length = Int where 1 <= it <= 12

// The chains fill the plots in order, until those or the flowers run out.
fn garden_of(chains: [(Root, Length)]) -> Garden {
  var farm = Farm()
  for i, (root, length) in chains {
    flower = Flower.all.get(i) else break
    farm.tune(flower, root)
    for n in farm.panels.size..min(farm.panels.size + length, 50) {
      farm.wire(Plot { column: n % 10, row: n / 10 }, flower)
    }
  }

  Garden { farm }
}

// How far down the chart each corner of each ribbon is drawn.
fn depths(shown: Garden) -> List<F64> {
  prediction = Forecast(shown, Drift(), 0, 12)
  scale = Scale(prediction)
  var found = List<F64>()
  for ribbon in Flower.all.flat_map(flower => prediction.ribbons(flower)) {
    for corner in scale.outline(ribbon, 0).words() {
      found.push(corner.cut(',').1?.to_float() else panic("a corner has no depth"))
    }
  }

  found
}

test "five rows of eight on one note are all on the chart" {
  expect depths(garden_of(List.filled(5, (Root.c2, 8)))).all(depth => depth >= 0.0)
}

test "the thickest stack on every pitch is on the chart" {
  for root in Root.all {
    for length in 1..=12 {
      found = depths(garden_of(List.filled(8, (root, Length(length)))))
      expect not found.is_empty() and found.all(depth => 0.0 <= depth <= 100.0)
    }
  }
}

test "all of every ribbon is on the chart" (chains: List<(Root, Length)>, clouds: garden.Clouds) {
  expect depths(Garden { ..garden_of(chains), clouds }).all(depth => 0.0 <= depth <= 100.0)
}
