import random
import ./farm { Farm }
import ./field { Column, Row }

fn center(column: Column, row: Row) -> Point { Plot { column, row }.center() }

// Presses on the first plot, and drags straight to each of the others.
fn drag_over(edit garden: Garden, tool: Tool, plots: [(Column, Row)]) {
  points = plots.map(((column, row)) => center(column, row))
  var gesture = Gesture(tool, garden, points[0], Drift())
  for i in 1..points.size {
    gesture.drag(points[i - 1].spot(), points[i].spot(), Drift())
  }

  garden = gesture.applied_to(garden, Drift())
}

fn route(garden: Garden, flower: Flower) -> Text {
  garden.farm.chain(flower).map(it => "{it.plot.column},{it.plot.row}").join(" ")
}

// Poppy runs along the first four plots of the top row.
fn four_in_a_row() -> Garden {
  var garden = Garden { farm: Farm() }
  drag_over(edit garden, :wire, [(0, 0), (3, 0)])
  garden
}

test "a quick drag wires every plot that it crosses, and a diagonal one no others" {
  var garden = four_in_a_row()
  drag_over(edit garden, :wire, [(0, 1), (2, 3)])
  expect route(garden, :poppy) == "0,0 1,0 2,0 3,0"
  expect route(garden, :marigold) == "0,1 1,2 2,3"
}

test "a wire carries on from where it's picked up, and leaves the rest loose" {
  var garden = four_in_a_row()
  drag_over(edit garden, :wire, [(1, 0), (1, 2)])
  expect route(garden, :poppy) == "0,0 1,0 1,1 1,2" and garden.farm.panels.size == 6
}

test "a click on a chain doesn't cut it" {
  var garden = four_in_a_row()
  drag_over(edit garden, :wire, [(1, 0), (1, 0)])
  expect garden == four_in_a_row()
}

test "a wire takes a panel from another chain, and gives it back if it retreats" {
  var crossed = four_in_a_row(), retreated = four_in_a_row()
  drag_over(edit crossed, :wire, [(2, 2), (2, 0)])
  expect route(crossed, :poppy) == "0,0 1,0 3,0" and route(crossed, :marigold) == "2,2 2,1 2,0"
  drag_over(edit retreated, :wire, [(2, 2), (2, 0), (2, 1)])
  expect route(retreated, :poppy) == "0,0 1,0 2,0 3,0" and route(retreated, :marigold) == "2,2 2,1"
}

// Poppy runs through plots that are anywhere, or crowded into a corner, so its wire has gaps, and
// passes over its own panels, Marigold's, loose ones and bare plots.
fn tangle(edit rng: random.Rng) -> Garden {
  columns = rng.between(4, 10)
  var plots = List.filled_by(columns * 5, i => Plot { column: i % columns, row: i / columns })
  rng.shuffle(edit plots)
  var farm = Farm()
  for plot in plots[..rng.between(2, 12)] { farm.wire(plot, :poppy) }
  for plot in plots[12..17] { farm.wire(plot, :marigold) }
  for plot in plots[17..19] { farm.lay(plot) }
  Garden { farm }
}

// No hand is exact, so this is anywhere on the panel.
fn somewhere_on(plot: Plot, edit rng: random.Rng) -> Point {
  Point { x: plot.center().x + rng.between(-39, 39), y: plot.center().y + rng.between(-29, 29) }
}

fn expect_poppy_to_end_at(position: Size, before: Garden, after: Garden) {
  var expected = copy before.farm
  for panel in before.farm.chain(:poppy)[position + 1..] { expected.unwire(panel.plot) }
  for flower in Flower.all { expect after.farm.chain(flower) == expected.chain(flower) }
  expect after.farm.panels.size == expected.panels.size
  expect expected.panels.all(it => after.farm.panels.has(it))
}

test "going back along any wire ends its chain at that panel, and changes nothing else" (seed: u8) {
  var rng = random.new(seed)
  for _ in 0..20 {
    garden = tangle(edit rng)
    points = garden.farm.chain(:poppy).map(it => somewhere_on(it.plot, edit rng))
    pressed = 1 + rng.below(points.size - 1)
    var gesture = Gesture(:wire, garden, points[pressed], Drift())
    for earlier in reverse 0..pressed {
      gesture.drag(points[earlier + 1].spot(), points[earlier].spot(), Drift())
      expect_poppy_to_end_at(earlier, garden, gesture.applied_to(garden, Drift()))
    }
  }
}

test "going back can also end on an earlier panel that the wire passes over" {
  (first, last) = each((2, 0), (3, 0), (4, 1))
  var garden = Garden { farm: Farm() }
  for column in [first, 5, 8, last] { garden.farm.wire(Plot { column, row: 2 }, :poppy) }
  for position, column in [first, 5] {
    var shortened = copy garden
    drag_over(edit shortened, :wire, [(last, 2), (column, 2)])
    expect_poppy_to_end_at(position, garden, shortened)
  }
}

test "a drag that turns round in a gap gives back the plots that it picked up there" {
  var garden = Garden { farm: Farm() }
  for column in [0, 4] { garden.farm.wire(Plot { column, row: 0 }, :poppy) }
  drag_over(edit garden, :wire, [(4, 0), (1, 0), (3, 0)])
  expect route(garden, :poppy) == "0,0 4,0 3,0" and garden.farm.panels.size == 3
}

test "a drag that isn't along the wire can cross its own chain, or close a ring" {
  var ring = four_in_a_row(), crossed = four_in_a_row()
  drag_over(edit ring, :wire, [(3, 0), (3, 1), (2, 1), (2, 0)])
  expect route(ring, :poppy) == "0,0 1,0 2,0 3,0 3,1 2,1"
  drag_over(edit crossed, :wire, [(0, 2), (2, 2), (2, 3), (1, 3), (1, 1)])
  expect route(crossed, :marigold) == "0,2 1,2 2,2 2,3 1,3 1,1"
}

test "a corner that was cut can be taken up, and gone round" {
  var garden = four_in_a_row()
  drag_over(edit garden, :wire, [(3, 0), (4, 1), (3, 0), (4, 0), (4, 1)])
  expect route(garden, :poppy) == "0,0 1,0 2,0 3,0 4,0 4,1"
}

test "a wire stops at twelve panels, and there's no ninth chain" {
  var garden = four_in_a_row()
  drag_over(edit garden, :wire, [(3, 0), (9, 0), (9, 4)])
  expect garden.farm.panels.size == 12
  for column in 0..7 { drag_over(edit garden, :wire, [(column, 4)]) }
  expect drag_over(edit garden, :wire, [(7, 4)]) fails Refusal.no_spare_flower
}

test "the first panel decides whether a drag fits bypasses or removes them" {
  var garden = four_in_a_row()
  drag_over(edit garden, :bypass, [(1, 0)])
  drag_over(edit garden, :bypass, [(0, 0), (2, 0)])
  expect garden.farm.panels.map(it => it.has_bypass) == [true, true, true, false]
  drag_over(edit garden, :bypass, [(1, 0), (3, 0)])
  expect garden.farm.panels.map(it => it.has_bypass) == [true, false, false, false]
}

test "the panel tool moves a panel, or lays loose ones" {
  var garden = four_in_a_row()
  drag_over(edit garden, :panel, [(1, 0), (5, 3)])
  drag_over(edit garden, :panel, [(5, 0), (2, 0)])
  expect route(garden, :poppy) == "0,0 5,3 2,0 3,0" and garden.farm.panels.size == 6
}

test "the eraser takes a panel before the cloud above it" {
  var garden = four_in_a_row()
  drag_over(edit garden, :cloud(:storm), [(1, 0)])
  drag_over(edit garden, :cloud(:haze), [(8, 4)])
  drag_over(edit garden, :erase, [(1, 0)])
  expect route(garden, :poppy) == "0,0 2,0 3,0" and garden.clouds.size == 2
  drag_over(edit garden, :erase, [(1, 0)])
  expect garden.clouds.map(it => it.kind) == [:haze]
}

test "the eraser takes a cloud that's pressed between two panels" {
  var garden = four_in_a_row()
  between = Point { x: 370, y: 130 }
  garden.add_cloud(Cloud(:storm, between))
  expect Gesture(:erase, garden, between, Drift()).applied_to(garden, Drift()) == four_in_a_row()
}

// A panel is drawn 78 units wide and 58 high, with its frame.
test "wherever the eraser is pressed on a cloud, it takes just the thing that's drawn there" {
  clear = four_in_a_row()
  drift = Drift().after(wind.Wind { heading: 135 }, 9000)
  for x in 140..=380 {
    for y in 65..=195 {
      point = Point { x, y }
      var cloudy = copy clear
      cloudy.add_cloud(Cloud(:haze, Shift().after(drift, 100).above(point)))
      under = [205, 315].find_where(middle => (x - middle).abs() <= 39 and (y - 130).abs() <= 29)
      var expected = copy cloudy
      match under {
        some(column) => expected.farm.remove(Plot { column, row: 0 })
        none => expected.clouds = []
      }

      expect Gesture(:erase, cloudy, point, drift).applied_to(cloudy, drift) == expected
    }
  }
}

test "the eraser takes the newest of the clouds that it's on" {
  var garden = four_in_a_row()
  for kind in [Kind.storm, :haze, :cumulus] { drag_over(edit garden, :cloud(kind), [(5, 3)]) }
  drag_over(edit garden, :erase, [(5, 3)])
  expect garden.clouds.map(it => it.kind) == [:storm, :haze]
}

test "the eraser takes the newer of two clouds that are just alike" {
  var garden = four_in_a_row()
  drag_over(edit garden, :cloud(:storm), [(5, 3)])
  drag_over(edit garden, :cloud(:haze), [(0, 4)])
  drag_over(edit garden, :cloud(:storm), [(5, 3)])
  drag_over(edit garden, :erase, [(5, 3)])
  expect garden.clouds.map(it => it.kind) == [:storm, :haze]
}

test "Carry takes the newest of the clouds that shade a point, even over a panel" {
  var garden = four_in_a_row()
  for kind in [Kind.storm, :haze] { drag_over(edit garden, :cloud(kind), [(1, 0)]) }
  drag_over(edit garden, :cloud(:cumulus), [(8, 4)])
  drag_over(edit garden, :carry, [(1, 0), (3, 2)])
  expect garden.clouds.map(it => it.shift(Drift()).offset())
    == [(0.0, 0.0), (220.0, 220.0), (0.0, 0.0)]
  expect garden.farm == four_in_a_row().farm
  expect drag_over(edit garden, :carry, [(6, 0)]) fails Refusal.no_cloud
}

test "a carry changes nothing if it ends within the unit that the wind would have reached" {
  var garden = four_in_a_row()
  drag_over(edit garden, :cloud(:storm), [(1, 0)])
  var carry = Gesture(:carry, garden, center(1, 0), Drift())

  // This wind goes 24 units a second, so the cloud would have gone 110.4.
  later = Drift().after(garden.wind, 4600)
  expect carry.applied_to(garden, later) != garden
  carry.drag(center(1, 0).spot(), center(2, 0).spot(), later)
  expect carry.applied_to(garden, later) == garden
}

test "the other tools slide along the edge when the hand leaves the scene" {
  garden = four_in_a_row()
  var stroke = Gesture(:cloud(:haze), garden, Point { x: 0, y: 100 }, Drift())
  stroke.drag(Spot { x: 0, y: 100 }, Spot { x: -300, y: 150 }, Drift())
  expect stroke is :drawing(drawn) and drawn.puffs.map(it => Int(it.center.x)) == [0, 0]
}

test "there's no ninth cloud" {
  var garden = four_in_a_row()
  for column in 0..8 { drag_over(edit garden, :cloud(:haze), [(column, 2)]) }
  expect garden.clouds.size == 8
  expect drag_over(edit garden, :cloud(:haze), [(9, 2)]) fails Refusal.sky_is_full
}

test "no gesture panics, and only the eraser loses a panel" (
  strokes: List<(Tool, Point, List<Point>)>,
) {
  var garden = four_in_a_row()
  for (tool, start, points) in strokes {
    var gesture = Gesture(tool, garden, start, Drift()) catch _ { continue }
    var last = start
    for point in points {
      gesture.drag(last.spot(), point.spot(), Drift())
      last = point
    }

    count_before = garden.farm.panels.size
    garden = gesture.applied_to(garden, Drift())
    expect tool == :erase or garden.farm.panels.size >= count_before
  }
}
