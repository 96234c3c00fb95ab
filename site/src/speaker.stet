// The way out to the listener's ears. It's a port so that a test can hear what's sent.
import browser
import ./synth { Synth }
import ./voice { Voice }

pub port Speaker {
  // Gives false if this browser can't make sound. It has to be called from a click or a key press.
  wake() -> Bool
  play(voices: [Voice], volume: F64)
  rest()

  // Waits until it has played for this long. Unlike a timer, that isn't held up in a hidden tab.
  wait(time: Duration) within forever -> done
}

pub data BrowserSpeaker {}

var running: Synth? = none

pub BrowserSpeaker is Speaker {
  fn wake(self) -> Bool {
    if not window.supports("AudioContext") { return false }
    if speaker.running is none { speaker.running = Synth() }
    set_awake(true)
    true
  }

  fn play(self, voices: [Voice], volume: F64) {
    if edit speaker.running is some(playing) {
      playing.set_volume(volume)
      playing.play(voices)
    }
  }

  fn rest(self) { set_awake(false) }

  fn wait(self, time: Duration) -> Speaker.wait {
    await synth.wait_by(speaker.running?.context else panic("the speaker wasn't woken"), time)
    :done
  }
}

// A context that's resting uses no power.
action set_awake(is_awake: Bool) {
  overlap if running

  context = @running?.context else return
  if is_awake { await context.resume() } else { await context.suspend() }
}
