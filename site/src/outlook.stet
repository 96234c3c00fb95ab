// The forecast for the open garden, kept up to date.
import ./forecast { Forecast, Passage }
import ./studio
import ./weather

// How far ahead it looks, in milliseconds.
pub const horizon = 45_000

// The forecast is only worked out again this often, unless the garden changes, so it has to reach
// that much further. In between, `start_drift` comes out exactly the same at every tick.
const renewal = 3000
pub const span: Int = horizon + renewal

live start = weather.clock - weather.clock % renewal
live start_drift = studio.drift.after(studio.shown.wind, @start - weather.clock)

pub live prediction =
  Forecast(studio.shown, @start_drift, @start, span / forecast.step_milliseconds)

pub live passages = @prediction.passages()

// When the chord next changes, if that's within the horizon.
pub live next_change: Int? =
  @passages.first_where(it => weather.clock < it.from < weather.clock + horizon)?.from

pub fn passage_at(time: Int) -> Passage? { @passages.first_where(it => it.from <= time < it.to) }

// The chart's next step, and its last within the horizon, are what will play when their times come.
tested claim every ahead in [forecast.step_milliseconds, horizon] {
  step = (weather.clock + ahead - @prediction.start) / forecast.step_milliseconds
  lapse = @prediction.start + step * forecast.step_milliseconds - weather.clock
  @prediction.steps[step] == studio.shown.tones(studio.drift.after(studio.shown.wind, lapse))
}
