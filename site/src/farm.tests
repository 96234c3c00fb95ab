import json
import ./field

fn at(column: field.Column, row: field.Row = 0) -> Plot { Plot { column, row } }

fn columns_of(farm: Farm, flower: Flower) -> List<Int> {
  farm.chain(flower).map(panel => Int(panel.plot.column))
}

fn row_of_poppies(length: field.Column) -> Farm {
  var farm = Farm()
  for column in 0..length { farm.wire(at(column), :poppy) }
  farm
}

test "wiring a panel takes it from its old chain, with its bypass" {
  var farm = row_of_poppies(3)
  farm.set_bypass(at(1), true)
  farm.wire(at(1), :mint)
  expect columns_of(farm, :poppy) == [0, 2]
  expect farm.chain(:mint) == [Panel { plot: at(1), has_bypass: true, chain: :mint }]
  expect farm.flowers() == [:poppy, :mint]
  expect farm.spare_flower() == :marigold
}

test "a full chain takes no more, and steals nothing" {
  var farm = row_of_poppies(9)
  for column in 0..3 { farm.wire(at(column, row: 1), :poppy) }
  farm.wire(at(5, row: 4), :mint)
  farm.wire(at(5, row: 4), :poppy)
  expect farm.chain(:poppy).size == 12 and columns_of(farm, :mint) == [5]
}

test "a moved panel keeps its place in the chain, and never lands on another" {
  var farm = row_of_poppies(3)
  farm.move(at(1), at(7))
  farm.move(at(0), at(2))
  expect columns_of(farm, :poppy) == [0, 7, 2]
}

test "laying a panel on another changes nothing" {
  var farm = row_of_poppies(2)
  farm.lay(at(1))
  expect farm == row_of_poppies(2)
}

test "an unwired chain leaves its panels standing" {
  var farm = row_of_poppies(3)
  farm.unwire_chain(:poppy)
  expect farm.panels.size == 3 and farm.flowers().is_empty()
}

test "a saved farm is refused if it has one plot in two chains" {
  saved = json.encode(row_of_poppies(2))
  expect json.try_decode<Farm>(saved) == row_of_poppies(2)

  forged = saved.replace(
    `"column":1,"row":0},"has_bypass":false,"chain":"poppy"`,
    `"column":0,"row":0},"has_bypass":false,"chain":"mint"`,
  )
  expect forged != saved and json.try_decode<Farm>(forged) is none
}
