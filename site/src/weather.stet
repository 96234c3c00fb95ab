// The passing of time, and what the garden is playing now.
import ./studio
import ./wind { Lapse }

// The clouds move under a pixel in this time, so faster updates would only drain a battery.
const tick = 40ms

// After a longer gap than this, such as a laptop's sleep, the music goes on from where it was.
const longest_tick = 2s

// The milliseconds that the garden has played for.
pub var clock = 0
pub var is_paused = Window.matches_media("(prefers-reduced-motion: reduce)")

// The clock has been advanced up to this moment.
var counted_to = Clock.monotonic()

pub live tones = studio.shown.tones(studio.drift)

pub fn toggle_pause() {
  @is_paused = not @is_paused
  @counted_to = Clock.monotonic()
}

pub fn advance(milliseconds: Lapse) {
  @clock += milliseconds
  studio.move_sky(milliseconds)
}

pub fn catch_up() {
  elapsed = (Clock.monotonic() - @counted_to).ms()
  @counted_to = @counted_to + Duration.from_ms(elapsed)
  if not @is_paused { advance(min(elapsed, longest_tick.ms())) }
}

// This goes by a timer, since a hidden tab gets no frames, and that's where ambient music is
// played.
task blow {
  run while not @is_paused

  loop {
    await sleep(tick)
    catch_up()
  }
}
