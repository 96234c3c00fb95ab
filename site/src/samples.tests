import ./forecast { Forecast }
import ./wind { Drift }

fn first_minute(sample: Sample) -> Forecast { Forecast(sample.garden(), Drift(), 0, 240) }

test "the three wirings give a hole, steps and a fade" {
  minute = first_minute(:three_wirings)
  unbypassed = minute.ribbons(:poppy)
  expect unbypassed.all(it => it.overtone == 6) and unbypassed[1].from - unbypassed[0].to() > 20_000

  expect minute.ribbons(:marigold).any(it => it.overtone == 3)
  expect minute.steps.all(tones => not tones[1].is_silent())

  separate = minute.steps.map(tones => garden.total_watts(tones[2..]))
  expect separate.min() == 200 and separate.max() == 600
}

test "the staircase has every step from eight down to two" {
  overtones = first_minute(:staircase).ribbons(:primrose).map(it => it.overtone)
  for overtone in 2..=8 { expect overtones.has(overtone) }
}
