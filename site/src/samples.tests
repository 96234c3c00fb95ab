import ./forecast { Forecast }
import ./wind { Drift }
import ./tone

fn first_minute(sample: Sample) -> Forecast { Forecast(sample.garden(), Drift(), 0, 240) }

expect Sample.all.all(sample => not sample.garden().is_blended)

test "the three wirings give a hole, steps and a fade" {
  minute = first_minute(:three_wirings)
  unbypassed = minute.ribbons(:poppy)
  expect unbypassed.all(it => it.overtone == 6) and unbypassed[1].from - unbypassed[0].to() > 20_000

  expect minute.ribbons(:marigold).any(it => it.overtone == 3)
  expect minute.steps.all(tones => not tones[1].is_silent())

  separate = minute.steps.map(tones => tone.total_watts(tones[2..]))
  expect separate.min() == 200 and separate.max() == 600
}

test "the staircase has every step from eight down to two" {
  overtones = first_minute(:staircase).ribbons(:primrose).map(it => it.overtone)
  for overtone in 2..=8 { expect overtones.has(overtone) }
}

// Chords can be told apart by their notes or by their names, and it's slow either way.
test "the long afternoon is never silent in its first ten minutes, and lingers on its chords" {
  set_time_limit(120s)
  afternoon = Sample.long_afternoon.garden()
  expect Set.of(afternoon.clouds.map(it => it.pace)).size >= 3

  steps = List.filled_by(2400, step => afternoon.tones(Drift().after(afternoon.wind, step * 250)))
  expect steps.all(tones => tone.total_watts(tones) > 0)

  passages = Forecast { start: 0, steps }.passages()
  expect Set.of(passages.map(it => it.chord.spelling())).size >= 30
  for chords in [passages, forecast.joined_by_name(passages)] {
    expect chords.size >= 30 and 2 * chords.count(it => it.to - it.from >= 5000) >= chords.size
  }
}
