test "a garden that's redrawn for a link's start keeps each cloud's pace and place" (
  garden: Garden,
  from: Drift,
) {
  shared = redrawn(garden, from, Drift())
  expect shared.is_blended == garden.is_blended
  for i, cloud in garden.clouds {
    expect shared.clouds[i].pace == cloud.pace and shared.clouds[i].shift(Drift()) == Shift()
    expect shared.clouds[i].puffs.map(it => it.center)
      == cloud.puffs.map(it => cloud.shift(from).below(it.center))
  }
}
