import ./cloud { Kind, Puff }
import ./helpers { over_poppy }
import ./tone { chord_of }

fn at(column: field.Column) -> Plot { Plot { column, row: 2 } }

// Four panels in a row, with a small storm over the second.
fn stormy_row(flowers: [Flower], has_bypass: Bool) -> Garden {
  var farm = Farm()
  for column, flower in flowers {
    farm.wire(at(column), flower)
    farm.set_bypass(at(column), has_bypass)
  }

  Garden { farm, clouds: [Cloud(:storm, at(1).center())] }
}

test "one long chain falls into a hole" {
  tones = stormy_row([:poppy, :poppy, :poppy, :poppy], false).tones(Drift())
  expect total_watts(tones) == 0 and chord_of(tones).name() == "Silence"
}

test "separate chains only fade" {
  tones = stormy_row([:poppy, :poppy, :mint, :mint], false).tones(Drift())
  expect total_watts(tones) == 200 and chord_of(tones).spelling() == "C3"
}

test "bypasses step the tone down its overtones, until the cloud has gone" {
  garden = stormy_row([:poppy, :poppy, :poppy, :poppy], true)
  expect total_watts(garden.tones(Drift())) == 300
  expect chord_of(garden.tones(Drift())).spelling() == "G3"

  later = Drift().after(Wind {}, 20_000)
  expect total_watts(garden.tones(later)) == 400
  expect chord_of(garden.tones(later)).spelling() == "C4"
}

test "a loose panel gives nothing" {
  var farm = Farm()
  farm.lay(at(0))
  expect Garden { farm }.tones(Drift()).is_empty()
}

// The cumulus at 616 stops 25% of the light at 535, and the other stops 80%.
test "with Blend on, drawing a rim over a core adds no power, and erasing it costs none" {
  var garden = over_poppy([:cumulus], is_blended: true)
  rim = Cloud(:cumulus, Point { x: 616, y: 130 })
  expect rim.shade_on(Point { x: 535, y: 130 }, Drift()) == 25
  garden.add_cloud(rim)
  expect garden.light_on(Plot { column: 3, row: 0 }, Drift()) == 20
  expect total_watts(garden.tones(Drift())) == 280
  garden.remove_cloud(1)
  expect total_watts(garden.tones(Drift())) == 280
}

// This is small enough that chains and clouds often meet.
type Across = Int where 0 <= it < 4
type Down = Int where 0 <= it < 3
data Planting { across: Across, down: Down, chain: Flower?, has_bypass: Bool }
data Shadow { across: Across, down: Down, kind: Kind, pace: wind.Pace }

// The README's figures, for a plot that's right under each of its clouds.
fn model_light(shadows: [Shadow], planting: Planting) -> Light {
  var light: Light = 100
  for shadow in shadows {
    if (shadow.across, shadow.down) != (planting.across, planting.down) { continue }
    light = match shadow.kind {
      :haze => light * 3 / 5
      :cumulus => light / 5
      :storm => 0
    }
  }

  light
}

// With Blend on, only the top cloud of each kind counts. Over one plot, they're all as thick.
fn model_blend(shadows: [Shadow], planting: Planting) -> List<Shadow> {
  [Kind.haze, :cumulus, :storm].filter_map(kind => shadows.last_where(it => {
    it.kind == kind and (it.across, it.down) == (planting.across, planting.down)
  }))
}

test "a garden agrees with a plain list of panels and shadows" (
  plantings: List<Planting>,
  drawn: List<Shadow>,
  is_blended: Bool,
) {
  var farm = Farm(), model = List<Planting>()
  for planting in plantings {
    plot = Plot { column: planting.across, row: planting.down }
    farm.remove(plot)
    if planting.chain is some(flower) { farm.wire(plot, flower) } else { farm.lay(plot) }
    farm.set_bypass(plot, planting.has_bypass)
    model.retain(it => (it.across, it.down) != (planting.across, planting.down))
    model.push(planting)
  }

  // Each cloud is narrower than a plot, and starts its share of 300 units upwind of its own.
  shadows = drawn[..min(drawn.size, 8)]
  var garden = Garden { farm, is_blended }
  for shadow in shadows {
    center = Point {
      x: (205 + 110 * shadow.across - 3 * shadow.pace).floor_mod(1400),
      y: 130 + 110 * shadow.down,
    }

    garden.add_cloud(Cloud {
      kind: shadow.kind,
      puffs: [Puff { center, radius: 10 }],
      pace: shadow.pace,
    })
  }

  var expected = List<(Flower, Int, Int)>()
  for flower in Flower.all {
    members = model.filter(it => it.chain == flower).map(it => Member {
      light: model_light(if is_blended { model_blend(shadows, it) } else { shadows }, it),
      has_bypass: it.has_bypass,
    })

    (watts, overtone) = circuit.best_by_trying_all(members)
    if not members.is_empty() { expected.push((flower, watts, overtone)) }
  }

  tones = garden.tones(Drift().after(Wind { heading: 90, strength: 10 }, 5000))
  expect tones.map(tone => (tone.flower, tone.watts(), Int(tone.overtone()))) == expected
  expect total_watts(tones) == expected.sum(it => it.1)
}
