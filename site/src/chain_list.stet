// Each chain's tone, and the controls that act on a whole chain.
import icons { Icon }
import ./circuit
import ./farm { Flower }
import ./farm_picture { Blossom }
import ./pitch { Root }
import ./studio
import ./weather
import ./tone { Tone }

pub view ChainList() {
  <section class="bed chains" aria-label="Chains">
    <header>
      <h2>"Chains"</h2>
      <p class="summary">"One petal per active panel"</p>
    </header>
    if weather.tones.is_empty() {
      <p class="nothing">"Nothing is wired yet. Choose Wire, and drag across a few plots."</p>
    }
    <ul tabindex="-1">
      for tone in weather.tones { <ChainRow tone={tone}/> }
    </ul>
  </section>
}

view ChainRow(tone: Tone) {
  <li data-chain={tone.flower.name}>
    <svg viewBox="-33 -33 66 66" aria-hidden="true"><Blossom tone={tone}/></svg>
    <div class="about">
      <p class="name">
        "{tone.flower.label} "
        if not tone.is_silent() {
          <b style.color={tone.flower.color}>{tone.note().name()}</b>
        }
      </p>
      <p class="state">"{tone.watts()} W · {condition(tone)}"</p>
    </div>
    <ChainControls flower={tone.flower}/>
  </li>
}

fn condition(tone: Tone) -> Text {
  bypassed = tone.panel_count() - tone.overtone()
  if tone.is_silent() { return "blacked out" }
  if bypassed > 0 { return "{bypassed} bypassed" }
  if tone.arrangement.current < circuit.full_sun { "dimmed" } else { "full sun" }
}

view ChainControls(flower: Flower) {
  live root = studio.shown.farm.root(flower)
  live has_all_bypasses = studio.shown.farm.chain(flower).all(panel => panel.has_bypass)

  fn toggle_bypasses() {
    has_bypass = not @has_all_bypasses
    studio.change(garden => garden.farm.set_chain_bypasses(flower, has_bypass))
  }

  <select
    aria-label="Root of {flower.label}"
    data-tip="The root, whose overtones it plays"
    value={@root}
    on.change={studio.change(garden => garden.farm.tune(flower, value))}
  >
    for choice in Root.all { <option value={choice.name}>{choice.label}</option> }
  </select>
  <button
    class="ghost icon small"
    aria-label="Bypasses on all of {flower.label}"
    aria-pressed={@has_all_bypasses}
    data-tip="A bypass on every panel"
    on.click={toggle_bypasses()}
  >
    <Icon name={icons.redo_dot}/>
  </button>
  <button
    class="ghost icon small"
    aria-label="Unwire {flower.label}"
    data-tip="Unwire, and leave the panels"
    on.click={studio.change(garden => garden.farm.unwire_chain(flower))}
  >
    <Icon name={icons.unplug}/>
  </button>
}
