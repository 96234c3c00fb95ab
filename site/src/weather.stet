// The passing of time, and what the garden is playing now.
import ./studio
import ./wind { Drift, Lapse }

// The clouds move under a pixel in this time, so faster updates would only drain a battery.
const tick = 40ms

// After a longer gap than this, such as a laptop's sleep, the music goes on from where it was.
const longest_tick = 2s

// The milliseconds that the garden has played for.
pub var clock = 0
pub var drift = Drift()
pub var is_paused = Window.matches_media("(prefers-reduced-motion: reduce)")

pub live tones = studio.garden.tones(@drift)

pub fn toggle_pause() { @is_paused = not @is_paused }

// Puts the clouds back where a garden says that they start.
pub fn rewind_sky() { @drift = Drift() }

pub fn advance(milliseconds: Lapse) {
  @clock += milliseconds
  @drift = @drift.after(studio.garden.wind, milliseconds)
}

// This goes by a timer, since a hidden tab gets no frames, and that's where ambient music is
// played.
task blow {
  run while not @is_paused

  var last = Clock.monotonic()
  loop {
    await sleep(tick)
    elapsed = (Clock.monotonic() - last).ms()
    last = last + Duration.from_ms(elapsed)
    advance(min(elapsed, longest_tick.ms()))
  }
}
