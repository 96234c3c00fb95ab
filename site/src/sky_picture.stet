// The clouds and their shadows. Each is drawn once, on sheets of its own that slide at its pace.
import ./cloud { Cloud, Kind, Puff }
import ./cloud_list
import ./field
import ./studio

const shadow_drop = 18

// Most of a cloud is painted under the farm, and only a veil over it, since the wiring is at its
// most interesting in the shade.
pub view CloudsBelow() {
  <div class="sky" aria-hidden="true">
    for i, cloud in studio.shown.clouds key i {
      <Sheet cloud={cloud} is_blurry={true} class="shadow {cloud.kind.name}">
        <g transform="translate(12 {shadow_drop})">
          <Puffs puffs={cloud.puffs} has_billows={false}/>
        </g>
      </Sheet>
    }
    for i, cloud in studio.shown.clouds key i {
      <Sheet cloud={cloud} class="vapor body {cloud.kind.name}">
        <Puffs puffs={cloud.puffs} has_billows={true}/>
      </Sheet>
    }
  </div>
}

pub view CloudsAbove() {
  <div class="sky veils" aria-hidden="true">
    for i, cloud in studio.shown.clouds key i {
      <Sheet cloud={cloud} is_blurry={true} class="vapor veil {cloud.kind.name}">
        <Puffs puffs={cloud.puffs} has_billows={false}/>
      </Sheet>
    }
  </div>
}

// An outline round each cloud whose row is pointed at or has the focus.
pub view CloudMarks() {
  <div class="sky" aria-hidden="true">
    for i, cloud in studio.shown.clouds key i {
      if not cloud_list.is_marked(i) { continue }
      <Sheet cloud={cloud} class="mark">
        <mask id="mark-{i}">
          <g class="outline"><Puffs puffs={cloud.puffs} has_billows={false}/></g>
          <g class="inside"><Puffs puffs={cloud.puffs} has_billows={false}/></g>
        </mask>
        <rect x="-50%" y="-50%" width="100%" height="100%" mask="url(#mark-{i})"/>
      </Sheet>
    }
  </div>
}

// The sheet is two skies wide and two high, so that it covers the scene however far it has slid.
view Sheet(cloud: Cloud, is_blurry: Bool = false, children: view(), ...svg) {
  live offset = cloud.shift(studio.drift).offset()
  live across = @offset.0 * 50.0 / F64(field.width)
  live down = @offset.1 * 50.0 / F64(field.height)

  // A sheet that lies between pixels is much slower to show, and a blur looks no better for it.
  live pixels = if is_blurry { 1.0 } else { 0.01 }

  <svg
    viewBox="{-field.width} {-field.height} {2 * field.width} {2 * field.height}"
    style.translate="round({@across}%, {@pixels}px) round({@down}%, {@pixels}px)"
    ...
  >
    children()
  </svg>
}

// Billows are slow to paint, so only the layer that needs them has them.
view Puffs(puffs: [Puff], has_billows: Bool) {
  for i, puff in puffs key i {
    for x in repeats(puff.center.x, puff.radius, field.width) {
      for y in repeats(puff.center.y, puff.radius, field.height) {
        if has_billows {
          <use
            href="#puff-{i % puff_shapes}"
            transform="translate({x} {y}) scale({F64(puff.radius) / 100.0})"
          />
        } else {
          <circle cx={x} cy={y} r={puff.radius}/>
        }
      }
    }
  }
}

// The places along one side of the sheet where some of a puff, or of its shadow, might show.
fn repeats(center: Int, radius: Int, period: Int) -> List<Int> {
  [-2, -1, 0, 1]
    .map(turn => center + turn * period)
    .filter(at => at.abs() < period + radius + shadow_drop)
}

const puff_shapes = 3
const billows = 11

// The shapes and paints that the clouds refer to.
pub view CloudParts() {
  for shape in 0..puff_shapes { <PuffShape shape={shape}/> }
  <radialGradient id="shadow">
    <stop offset="60%" stop-color="#0a1c33"/>
    <stop offset="100%" stop-color="#0a1c33" stop-opacity="0"/>
  </radialGradient>
  for kind in Kind.all {
    <radialGradient id="vapor-{kind.name}" class={kind.name} fx="0.38" fy="0.3">
      <stop class="crown" offset="0%"/>
      <stop class="flank" offset="62%"/>
      <stop class="rim" offset="100%"/>
    </radialGradient>
  }
}

// Billows of uneven sizes spiral in from the rim of a circle whose radius is 100.
view PuffShape(shape: Int) {
  <g id="puff-{shape}">
    for billow in 0..billows {
      size = 32.0 + F64((billow * 7 + shape * 3) % 5 * 3 + billow * 2)
      reach = (102.0 - size) * min(1.0, F64(billows - 1 - billow) / 2.0)
      angle = F64(billow) * 2.4 + F64(shape) * 1.3
      <circle cx={(reach * angle.cos()).round()} cy={(reach * angle.sin()).round()} r={size}/>
    }
  </g>
}
