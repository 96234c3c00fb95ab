// Gardens to start from.
import ./cloud { Cloud, Kind }
import ./farm { Farm, Flower }
import ./field { Column, Plot, Point, Row, X, Y }
import ./garden { Garden }
import ./pitch { Root }
import ./wind { Wind }

pub fn first_light() -> Garden {
  var farm = Farm()
  plant(edit farm, :poppy, :c2, row(0, 0, 5), has_bypass: true)
  plant(edit farm, :marigold, :c3, row(2, 2, 6), has_bypass: true)
  plant(edit farm, :cornflower, :f1, [at(8, 0), at(9, 0), at(9, 1)])
  plant(edit farm, :lavender, :f1, row(4, 1, 6), has_bypass: true)
  plant(edit farm, :mint, :f1, [at(0, 2), at(0, 3)])
  plant(edit farm, :foxglove, :a1, [at(8, 3), at(8, 4), at(9, 4), at(9, 3)])
  clouds: List<Cloud> = [
    stroke(:cumulus, [(20, 120), (70, 90), (125, 110), (170, 135), (95, 165)]),
    stroke(:storm, [(610, 560), (660, 525), (715, 545), (765, 575), (685, 600)]),
    stroke(:haze, [(930, 270), (1000, 230), (1070, 215), (1130, 240)]),
  ]
  Garden { farm, clouds, wind: Wind { heading: 100, strength: 4 } }
}

fn at(x: Column, y: Row) -> Plot { Plot { column: x, row: y } }

fn row(number: Row, from: Column, to: Column) -> List<Plot> {
  var plots = List<Plot>()
  for column in from..=to { plots.push(at(column, number)) }
  plots
}

fn plant(edit farm: Farm, flower: Flower, root: Root, plots: [Plot], has_bypass: Bool = false) {
  for plot in plots { farm.wire(plot, flower) }
  farm.tune(flower, root)
  farm.set_chain_bypasses(flower, has_bypass)
}

fn stroke(kind: Kind, points: [(X, Y)]) -> Cloud {
  var cloud = Cloud(kind, Point { x: points[0].0, y: points[0].1 })
  for (x, y) in points { cloud.draw_to(Point { x, y }) }
  cloud
}
