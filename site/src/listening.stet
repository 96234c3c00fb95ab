// Turns the sound on and off, and keeps it in step with the garden.
import icons { Icon }
import widgets/toasts
import ./slider { Slider }
import ./speaker { Speaker }
import ./studio
import ./voice
import ./weather

// The last echo has died away by then.
const tail = 5s

var is_listening = false
var volume = 80

live voices = if @is_listening { voice.voices_of(weather.tones, studio.shown.farm) } else { [] }

pub fn toggle() {
  if @is_listening {
    @is_listening = false
  } else if Speaker.wake() {
    @is_listening = true
  } else {
    toasts.show("This browser can't make sound.", kind: :error)
  }
}

task keep_in_step {
  restart on @voices, @volume, @is_listening

  // What's sent is the garden that's open, under the sky as it is now, or nothing while it's muted.
  claim before Speaker.play(sent, _) {
    tones = studio.shown.tones(studio.drift)
    identical(sent, if @is_listening { voice.voices_of(tones, studio.shown.farm) } else { [] })
  }

  // The ear hears a squared slider as an even one.
  Speaker.play(@voices, (F64(@volume) / 100.0).powi(2))
  if not @is_listening {
    await sleep(tail)
    Speaker.rest()
  }
}

// Once a hidden tab has been silent for a while, as it is in a long hole, its timers may run only
// once a minute. So the speaker moves the weather on too.
task keep_time {
  run while @is_listening and not weather.is_paused

  while await Speaker.wait(200ms) is :done { weather.catch_up() }
}

pub view SoundControls() {
  <div class="sound">
    <button class.primary={not @is_listening} on.click={toggle()}>
      if @is_listening {
        <Icon name={icons.volume_x}/>"Mute"
      } else {
        <Icon name={icons.volume_2}/>"Listen"
      }
    </button>
    <Slider aria-label="Volume" min="0" max="100" setting={@volume} on.set={@volume = value}/>
  </div>
}
