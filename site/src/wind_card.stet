// The controls for the wind.
import icons { Icon }
import ./controls { ControlCard, ControlSlider }
import ./pointer { DragSurface }
import ./studio
import ./weather
import ./wind { Heading, Strength, Wind }

const heading_step = 5

pub view WindCard() {
  live current = studio.shown.wind
  live strength: Int = @current.strength
  live heading: Int = @current.heading

  <ControlCard class="wind" aria-label="Wind">
    <header>
      <h2>"Wind"</h2>
      <p class="summary">
        if @strength == 0 { "Calm" } else { "Blowing {@current.compass_point()}" }
      </p>
      <button class="ghost small" on.click={weather.toggle_pause()}>
        if weather.is_paused {
          <Icon name={icons.play}/>"Resume"
        } else {
          <Icon name={icons.pause}/>"Pause"
        }
      </button>
    </header>
    <Vane current={@current}/>
    <label>
      <span>"Strength"</span>
      <ControlSlider
        control={:strength}
        min="0"
        max={wind.strongest}
        setting={@strength}
        on.set={studio.set_wind(:strength, Wind {
          ..@current,
          strength: Strength.of(value) else return,
        })}
      />
    </label>
    <label>
      <span>"Direction"</span>
      <ControlSlider
        control={:direction}
        min="0"
        max={360 - heading_step}
        step={heading_step}
        aria-valuetext="{@heading} degrees, toward the {@current.compass_point()}"
        setting={@heading}
        on.set={studio.set_wind(:direction, Wind {
          ..@current,
          heading: Heading.of(value) else return,
        })}
      />
    </label>
  </ControlCard>
}

// A quicker way for a pointer to do what the Direction slider does.
view Vane(current: Wind) {
  fn aim(event: PointerEvent) {
    degrees = (event.x - event.width / 2.0).atan2(event.height / 2.0 - event.y).to_degrees()
    steps = (degrees / F64(heading_step)).round().to_int() else return
    studio.set_wind(:vane, Wind { ..current, heading: (steps * heading_step).floor_mod(360) })
  }

  fn press(event: PointerEvent) {
    if event.button != 0 { return }
    controls.hold(event.id, :vane)
    aim(event)
  }

  <DragSurface
    class="vane"
    viewBox="-50 -50 100 100"
    aria-hidden="true"
    on.press={press(value)}
    on.move={if controls.is_holding(value.id, :vane) { aim(value) }}
    on.release={controls.let_go(value)}
  >
    <circle class="dial" r="48"/>
    for mark in 0..8 {
      <path class="mark" d="M0 -48v7" transform="rotate({mark * 45})"/>
    }
    <path
      class="needle"
      d="M0 -38l15 30l-11 -5l5 47l-9 -7l-9 7l5 -47l-11 5z"
      transform="rotate({current.heading}) scale({0.6 + 0.04 * F64(current.strength)})"
    />
  </DragSurface>
}
