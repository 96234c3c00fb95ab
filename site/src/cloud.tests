fn at(x: field.X, y: field.Y = 300) -> Point { Point { x, y } }

test "a cloud is thickest at its core, and thins out to its rim" {
  storm = [Cloud(:storm, at(500))]
  expect [500, 565, 575, 584].map(x => Int(light_through(storm, at(x), Drift()))) == [0, 0, 49, 100]
  expect light_through([Cloud(:cumulus, at(500))], at(500), Drift()) == 20
  expect light_through([Cloud(:haze, at(500))], at(500), Drift()) == 60
}

// A haze's core ends at 26 units and its rim at 130, so at 80 it stops 40% × (130² − 80²) /
// (130² − 26²) of the light. A cumulus's are at 50.6 and 92.
test "a haze and a cumulus each have their own core and rim" {
  haze = [Cloud(:haze, at(500))]
  expect [526, 527, 580, 628, 630].map(x => Int(light_through(haze, at(x), Drift())))
    == [60, 61, 75, 99, 100]
  cumulus = [Cloud(:cumulus, at(500))]
  expect [550, 551, 570, 591, 592].map(x => Int(light_through(cumulus, at(x), Drift())))
    == [20, 21, 52, 98, 100]
}

test "two clouds are darker than one" {
  expect light_through([Cloud(:haze, at(500)), Cloud(:haze, at(500))], at(500), Drift()) == 36
}

// At 500, a haze at 580 stops 25% of the light, and a cumulus at 570 stops 48%.
test "blended clouds of one kind give the top one's shade, unless one under it is thicker" {
  (kind, xs, light) = each(
    (Kind.haze, [500, 500, 500], 60),
    (Kind.haze, [900, 580, 500], 60),
    (Kind.haze, [580, 420, 900], 75),
    (Kind.haze, [900, 500, 580], 60),
    (Kind.cumulus, [570, 430, 570], 52),
    (Kind.cumulus, [570, 500, 570], 20),
    (Kind.storm, [575, 425, 900], 49),
  )

  expect blended_light_through(xs.map(x => Cloud(kind, at(field.X(x)))), at(500), Drift()) == light
}

// They let through 75%, 52% and 49%. With the storm taken any sooner, 18% would be left.
test "blended kinds stack as haze, cumulus and storm, whatever order they were drawn in" {
  drawn = [Cloud(:haze, at(580)), Cloud(:cumulus, at(570)), Cloud(:storm, at(575))]
  order = each([0, 1, 2], [0, 2, 1], [1, 0, 2], [1, 2, 0], [2, 0, 1], [2, 1, 0])
  expect blended_light_through(order.map(i => drawn[i]), at(500), Drift()) == 19
}

test "a cloud hangs over the edges of the sky" {
  expect light_through([Cloud(:storm, at(10, y: 690))], at(1390, y: 10), Drift()) == 0
}

test "a stroke leaves puffs at intervals, up to a limit" {
  var cloud = Cloud(:haze, at(0))
  for x in 0..100 { cloud.draw_to(at(x)) }
  expect cloud.puffs.map(puff => Int(puff.center.x)) == [0, 44, 88]
  for x in 100..field.width { cloud.draw_to(at(x)) }
  expect cloud.is_full()
}

expect light_through([], at(500), Drift()) == 100
