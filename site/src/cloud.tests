fn at(x: field.X, y: field.Y = 300) -> Point { Point { x, y } }

test "a cloud is thickest at its core, and thins out to its rim" {
  storm = [Cloud(:storm, at(500))]
  expect [500, 565, 575, 584].map(x => Int(light_through(storm, at(x)))) == [0, 0, 49, 100]
  expect light_through([Cloud(:cumulus, at(500))], at(500)) == 20
  expect light_through([Cloud(:haze, at(500))], at(500)) == 60
}

test "two clouds are darker than one" {
  expect light_through([Cloud(:haze, at(500)), Cloud(:haze, at(500))], at(500)) == 36
}

test "a cloud hangs over the edges of the sky" {
  expect light_through([Cloud(:storm, at(10, y: 690))], at(1390, y: 10)) == 0
}

test "a stroke leaves puffs at intervals, up to a limit" {
  var cloud = Cloud(:haze, at(0))
  for x in 0..100 { cloud.draw_to(at(x)) }
  expect cloud.puffs.map(puff => Int(puff.center.x)) == [0, 44, 88]
  for x in 100..field.width { cloud.draw_to(at(x)) }
  expect cloud.is_full()
}

expect light_through([], at(500)) == 100
