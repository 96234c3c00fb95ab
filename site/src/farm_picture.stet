// The panels, wires and flowers.
import ./circuit { Light }
import ./farm { Panel }
import ./field { Plot }
import ./studio
import ./weather
import ./tone { Tone }

pub view FarmPicture() {
  live panels = studio.shown.farm.panels

  for tone in weather.tones { <Wire tone={tone}/> }
  for panel in @panels.filter(it => it.chain is none) key panel.plot {
    <SolarPanel panel={panel} is_active={false}/>
  }
  for tone in weather.tones { <ChainPanels tone={tone}/> }
  for tone in weather.tones {
    if studio.shown.farm.chain(tone.flower).first() is some(head) {
      <g transform="{place(head.plot)} translate(-44 32) scale(1.15)"><Blossom tone={tone}/></g>
    }
  }
}

fn place(plot: Plot) -> Text { "translate({plot.center().x} {plot.center().y})" }

view Wire(tone: Tone) {
  live centers = studio.shown.farm.chain(tone.flower).map(panel => panel.plot.center())
  live points = @centers.map(center => "{center.x},{center.y}").join(" ")

  <g class="wire" data-chain={tone.flower.name} color={tone.flower.color}>
    <polyline class="casing" points={@points}/>
    <polyline class="core" points={@points} opacity={0.2 + 0.8 * share(tone.arrangement.current)}/>
  </g>
}

fn share(light: Light) -> F64 { F64(light) / F64(circuit.full_sun) }

view ChainPanels(tone: Tone) {
  live panels = studio.shown.farm.chain(tone.flower)

  <g data-chain={tone.flower.name} color={tone.flower.color}>
    for i, panel in @panels key panel.plot {
      <SolarPanel panel={panel} is_active={tone.arrangement.is_active.get(i) == true}/>
    }
  </g>
}

view SolarPanel(panel: Panel, is_active: Bool) {
  live light = studio.shown.light_on(panel.plot, studio.drift)

  <g
    class="panel"
    class.loose={panel.chain is none}
    class.bypassed={panel.chain is not none and not is_active}
    data-plot="{panel.plot.column},{panel.plot.row}"
    transform={place(panel.plot)}
  >
    <rect class="footing" x="-34" y="-21" width="76" height="56" rx="7"/>
    if panel.has_bypass {
      <g class="bypass">
        <path class="casing" d="M-28 -27v-4q0 -11 11 -11h34q11 0 11 11v4"/>
        <path class="loop" d="M-28 -27v-4q0 -11 11 -11h34q11 0 11 11v4"/>
        <path class="diode" d="M-6 -49v14l13 -7z"/>
      </g>
    }
    <rect class="glass" x="-37" y="-27" width="74" height="54" rx="5"/>
    <rect class="sheen" x="-37" y="-27" width="74" height="54" rx="5" opacity={share(@light)}/>
    <path class="cells" d="M-18.5 -27v54M0 -27v54M18.5 -27v54M-37 -9h74M-37 9h74"/>
    <rect class="frame" x="-37" y="-27" width="74" height="54" rx="5"/>
  </g>
}

// The gradient that a panel shows in the sun.
pub view Sheen() {
  <linearGradient id="sheen" x1="0" y1="0" x2="1" y2="1">
    <stop offset="0" stop-color="#cfe6ff"/>
    <stop offset="0.35" stop-color="#4f8fe0"/>
    <stop offset="1" stop-color="#1f4aa8"/>
  </linearGradient>
}

// A flower has a petal for each active panel, and closes up as its current fades.
pub view Blossom(tone: Tone) {
  live openness = 0.5 + 0.5 * share(tone.arrangement.current)
  live petal_width = min(11.0, 3.5 + 32.0 / F64(tone.overtone() + 1))

  <g class="blossom" class.silent={tone.is_silent()} color={tone.flower.color}>
    <g class="petals" transform="scale({@openness})">
      for petal in 0..tone.overtone() {
        <ellipse
          cy="-18"
          rx={@petal_width}
          ry="13"
          transform="rotate({petal * 360 / tone.overtone()})"
        />
      }
    </g>
    <circle r="12"/>
    <text y="5.5">{tone.overtone()}</text>
  </g>
}
