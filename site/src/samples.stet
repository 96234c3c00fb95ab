// Gardens to start from.
import ./cloud { Cloud, Kind }
import ./farm { Farm, Flower }
import ./field { Column, Plot, Point, Row, X, Y }
import ./garden { Garden }
import ./pitch { Root }
import ./wind { Pace, Wind }

pub table Sample | title: Str         | blurb: Str {
  first_light    | "First light"      | "A little of everything."
  three_wirings  | "Hole, step, fade" | "The same storm meets three kinds of wiring."
  staircase      | "Staircase"        | "One long chain walks down its overtones, and back."
  slow_tide      | "Slow tide"        | "Bands of haze roll over eight small chains."
  long_afternoon | "Long afternoon"   | "A haze creeps along under a quicker storm."
  bare_field     | "Bare field"       | "Nothing yet. Plant your own."
}

pub fn Sample.garden(self) -> Garden {
  match self {
    :first_light => first_light()
    :three_wirings => three_wirings()
    :staircase => staircase()
    :slow_tide => slow_tide()
    :long_afternoon => long_afternoon()
    :bare_field => Garden { farm: Farm() }
  }
}

pub fn first_light() -> Garden {
  var farm = Farm()
  plant(edit farm, :poppy, :c2, row(0, 0, 5), has_bypass: true)
  plant(edit farm, :marigold, :c3, row(2, 2, 6), has_bypass: true)
  plant(edit farm, :cornflower, :f1, [at(8, 0), at(9, 0), at(9, 1)])
  plant(edit farm, :lavender, :f1, row(4, 1, 6), has_bypass: true)
  plant(edit farm, :mint, :f1, [at(0, 2), at(0, 3)])
  plant(edit farm, :foxglove, :a1, [at(8, 3), at(8, 4), at(9, 4), at(9, 3)])
  clouds: List<Cloud> = [
    stroke(:cumulus, [(20, 120), (70, 90), (125, 110), (170, 135), (95, 165)]),
    stroke(:storm, [(610, 560), (660, 525), (715, 545), (765, 575), (685, 600)]),
    stroke(:haze, [(930, 270), (1000, 230), (1070, 215), (1130, 240)]),
  ]
  Garden { farm, clouds, wind: Wind { heading: 100, strength: 4 } }
}

// Each row has six panels. Each has the same storm too, so only the wiring differs.
fn three_wirings() -> Garden {
  var farm = Farm()
  plant(edit farm, :poppy, :c2, row(0, 2, 7))
  plant(edit farm, :marigold, :f2, row(2, 2, 7), has_bypass: true)
  plant(edit farm, :cornflower, :f2, row(4, 2, 3))
  plant(edit farm, :lavender, :f2, row(4, 4, 5))
  plant(edit farm, :mint, :f2, row(4, 6, 7))
  clouds: List<Cloud> = [
    stroke(:storm, [(110, 125), (165, 135), (215, 125)]),
    stroke(:storm, [(110, 345), (165, 355), (215, 345)]),
    stroke(:storm, [(110, 565), (165, 575), (215, 565)]),
  ]
  Garden { farm, clouds, wind: Wind { heading: 90, strength: 5 } }
}

fn staircase() -> Garden {
  var farm = Farm()
  plant(edit farm, :primrose, :c2, row(2, 1, 8), has_bypass: true)
  plant(edit farm, :cornflower, :c2, row(0, 4, 5))
  plant(edit farm, :lavender, :c2, row(4, 3, 5))
  plant(edit farm, :mint, :c2, [at(6, 4)])
  front = List.filled_by(10, i => (X((1175 + i * 49) % field.width), Y(338 + i % 3 * 12)))
  Garden { farm, clouds: [stroke(:storm, front)], wind: Wind { heading: 90, strength: 6 } }
}

fn slow_tide() -> Garden {
  var farm = Farm()
  plant(edit farm, :mint, :d2, [at(0, 3), at(0, 4)])
  plant(edit farm, :cornflower, :a1, column(1, 1, 4), has_bypass: true)
  plant(edit farm, :lavender, :f2, column(3, 0, 3), has_bypass: true)
  plant(edit farm, :foxglove, :c3, column(4, 0, 4), has_bypass: true)
  plant(edit farm, :poppy, :a2, column(5, 1, 4), has_bypass: true)
  plant(edit farm, :marigold, :c2, column(6, 0, 3), has_bypass: true)
  plant(edit farm, :primrose, :g2, column(8, 1, 3))
  plant(edit farm, :daisy, :d2, [at(9, 0)])
  clouds: List<Cloud> = [
    stroke(:haze, List.filled_by(9, i => (X(120 + i * 70), Y(40 + i * 14)))),
    stroke(:haze, List.filled_by(9, i => (X(720 + i * 70), Y(470 - i * 14)))),
    stroke(:cumulus, [(420, 620), (475, 590), (530, 615), (585, 640), (500, 660)]),
    stroke(:cumulus, [(1040, 60), (1095, 35), (1150, 65)]),
  ]
  Garden { farm, clouds, wind: Wind { heading: 160, strength: 2 } }
}

// The chains lie across the wind and well apart, so a cloud seldom changes two of them at once. No
// storm comes down as far as Mint, which holds the bass.
fn long_afternoon() -> Garden {
  var farm = Farm()
  plant(edit farm, :poppy, :c2, column(1, 0, 3), has_bypass: true)
  plant(edit farm, :marigold, :f2, column(3, 0, 2), has_bypass: true)
  plant(edit farm, :cornflower, :a1, column(5, 0, 3), has_bypass: true)
  plant(edit farm, :lavender, :g2, column(7, 1, 3), has_bypass: true)
  plant(edit farm, :foxglove, :c3, column(9, 0, 2), has_bypass: true)
  plant(edit farm, :mint, :f1, row(4, 4, 5))
  clouds: List<Cloud> = [
    stroke(:haze, [(560, 590), (630, 570), (700, 585), (770, 565)], pace: 15),
    stroke(:cumulus, [(690, 345), (740, 335), (790, 350)], pace: 30),
    stroke(:cumulus, [(1080, 470), (1130, 455)], pace: 45),
    stroke(:storm, [(55, 125), (105, 135), (150, 120)], pace: 105),
  ]
  Garden { farm, clouds, wind: Wind { heading: 90, strength: 2 } }
}

fn at(x: Column, y: Row) -> Plot { Plot { column: x, row: y } }

fn row(number: Row, from: Column, to: Column) -> List<Plot> {
  var plots = List<Plot>()
  for x in from..=to { plots.push(at(x, number)) }
  plots
}

fn column(number: Column, from: Row, to: Row) -> List<Plot> {
  var plots = List<Plot>()
  for y in from..=to { plots.push(at(number, y)) }
  plots
}

fn plant(edit farm: Farm, flower: Flower, root: Root, plots: [Plot], has_bypass: Bool = false) {
  for plot in plots { farm.wire(plot, flower) }
  farm.tune(flower, root)
  farm.set_chain_bypasses(flower, has_bypass)
}

fn stroke(kind: Kind, points: [(X, Y)], pace: Pace = wind.full_pace) -> Cloud {
  var cloud = Cloud(kind, Point { x: points[0].0, y: points[0].1 })
  for (x, y) in points { cloud.draw_to(Point { x, y }) }
  Cloud { ..cloud, pace }
}
