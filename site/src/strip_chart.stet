// The chords to come, on a strip of paper that slides toward the present at the left.
import icons { Icon }
import ./chart_scale { Scale, pitch_height, power_height }
import ./farm { Flower }
import ./forecast { Passage }
import ./outlook { horizon }
import ./studio
import ./weather

const step_count: Int = outlook.span / forecast.step_milliseconds

// Where the pointer or the keys are resting. `ahead` is in milliseconds.
data Needle { ahead: Int, is_by_keys: Bool = false }

var needle: Needle? = none
live ahead = @needle?.ahead else 0

live scale = Scale(outlook.prediction)

pub view StripChart() {
  <section class="bed forecast" aria-label="Forecast">
    <header>
      <h2>"Forecast"</h2>
      <p class="summary"><Readout/></p>
      <button
        class="ghost small"
        disabled={outlook.next_change is none}
        on.click={skip_to_next_chord()}
      >
        <Icon name={icons.skip_forward}/>
        "Next chord"
      </button>
    </header>
    <div class="chart">
      <Legend/>
      <div
        class="window"
        role="slider"
        tabindex="0"
        aria-label="Seconds ahead"
        aria-valuemin="0"
        aria-valuemax={horizon / 1000}
        aria-valuenow={F64(@ahead) / 1000.0}
        on.pointermove={if not event.touch { @needle = Needle { ahead: time_ahead(event) } }}
        on.pointerleave={@needle = none}
        on.click={weather.advance(time_ahead(event))}
        on.keydown={key_down(event)}
        on.blur={@needle = none}
      >
        <Paper/>
        if @needle is not none {
          <div class="needle" style.left="{percent(@ahead, horizon)}%"></div>
        }
      </div>
      <div class="times" aria-hidden="true">
        <span>"now"</span>
        for seconds in 10..horizon / 1000 by 10 {
          <span style.left="{percent(seconds * 1000, horizon)}%">"{seconds} s"</span>
        }
      </div>
    </div>
  </section>
}

fn percent(part: Int, whole: Int) -> F64 { (100.0 * F64(part) / F64(whole)).round_to(3) }

fn time_ahead(event: PointerEvent) -> Int {
  (event.x / event.width * F64(horizon)).to_int_clamped(0, horizon - 1)
}

fn key_down(event: KeyEvent) {
  if event.ctrl or event.alt or event.meta { return }
  match event.key {
    "ArrowLeft" | "ArrowDown" => move_needle(-forecast.step_milliseconds)
    "ArrowRight" | "ArrowUp" => move_needle(forecast.step_milliseconds)
    "PageDown" => move_needle(-5000)
    "PageUp" => move_needle(5000)
    "Enter" => if not event.repeat { weather.advance(@ahead) }
    else => return
  }

  event.prevent_default()
}

fn move_needle(milliseconds: Int) {
  @needle = Needle { ahead: (@ahead + milliseconds).clamp(0, horizon), is_by_keys: true }
}

fn skip_to_next_chord() {
  if outlook.next_change is some(time) { weather.advance(time - weather.clock) }
}

// Spells out the chord under the needle, or else the next one.
view Readout() {
  live time = if @needle is not none { some(weather.clock + @ahead) } else { outlook.next_change }

  if @time is some(time) and outlook.passage_at(time) is some(passage) {
    "In {(time - weather.clock).ceil_div(1000)} s: "
    <b>{passage.chord.name()}</b>
    <span class="wide-only">" {passage.chord.spelling()}"</span>
    if @needle is some(needle) {
      <em>
        if needle.is_by_keys { " Enter skips there." } else { " Click to skip there." }
      </em>
    }
  } else {
    "No new chord in the next {horizon / 1000} s"
  }
}

view Legend() {
  <div class="legend" aria-hidden="true">
    <div></div>
    <div>
      for note in @scale.landmarks() key note.semitones {
        <span style.top="{@scale.y(F64(note.semitones))}%">{note.name()}</span>
      }
    </div>
    <div><span style.top="50%">"W"</span></div>
  </div>
}

view Paper() {
  live named_passages = forecast.joined_by_name(outlook.passages)

  <div
    class="paper"
    style.width="{percent(outlook.span, horizon)}%"
    style.translate="{-percent(weather.clock - outlook.prediction.start, outlook.span)}%"
  >
    <ol aria-label="Chords to come">
      for passage in @named_passages {
        if passage.to > weather.clock { <ChordLabel passage={passage}/> }
      }
    </ol>
    <svg viewBox="0 0 {step_count} {pitch_height}" preserveAspectRatio="none" aria-hidden="true">
      for note in @scale.landmarks() key note.semitones {
        <path class="rule" d="M0 {@scale.y(F64(note.semitones))}H{step_count}"/>
      }
      for flower in studio.shown.farm.flowers() { <Ribbons flower={flower}/> }
    </svg>
    <svg viewBox="0 0 {step_count} {power_height}" preserveAspectRatio="none" aria-hidden="true">
      <polygon class="total" points={chart_scale.power_outline(outlook.prediction)}/>
    </svg>
  </div>
}

// The chord that's playing shrinks, so that its name doesn't slide out of sight.
view ChordLabel(passage: Passage) {
  live from = max(passage.from, weather.clock)

  <li
    style.left="{percent(@from - outlook.prediction.start, outlook.span)}%"
    style.width="{percent(passage.to - @from, outlook.span)}%"
  >
    <span>{passage.chord.name()}</span>
  </li>
}

view Ribbons(flower: Flower) {
  live ribbons = outlook.prediction.ribbons(flower)

  <g class="ribbons" data-chain={flower.name} color={flower.color}>
    <path d={@scale.risers(@ribbons, outlook.prediction.start)}/>
    for i, ribbon in @ribbons key i {
      <polygon points={@scale.outline(ribbon, outlook.prediction.start)}/>
    }
  </g>
}
