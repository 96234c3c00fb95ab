// The scenery under the farm, which never changes.
import random
import ./field

data Spot { x: Int, y: Int, size: Int }

// A seed scatters things the same way at every visit.
fn scatter(seed: u64, count: Int) -> List<Spot> {
  var generator = random.new(seed), spots = List<Spot>()
  for _ in 0..count {
    x = generator.below(field.width)
    y = generator.below(field.height)
    spots.push(Spot { x, y, size: 2 + generator.below(3) })
  }

  spots
}

fn is_in_verge(spot: Spot) -> Bool {
  (spot.x - field.width / 2).abs() > field.width / 2 - field.left + 22
    or (spot.y - field.height / 2).abs() > field.height / 2 - field.top + 22
}

fn grass() -> Text {
  scatter(1, 330).map(it => "M{it.x} {it.y}l-4 -7m4 7v-{it.size + 6}m0 {it.size + 6}l4 -7").join("")
}

// A line of no length is drawn as a dot, so one path holds a whole drift of wildflowers.
fn wildflowers(seed: u64) -> Text {
  scatter(seed, 150).filter(is_in_verge).map(it => "M{it.x} {it.y}h0m{it.size * 3} 7h0").join("")
}

const trees: List<Spot> = [
  Spot { x: 30, y: 30, size: 58 }, Spot { x: 104, y: 2, size: 38 }, Spot { x: 4, y: 112, size: 36 },
  Spot { x: 22, y: 500, size: 40 }, Spot { x: 12, y: 668, size: 60 },
  Spot { x: 92, y: 694, size: 36 }, Spot { x: 1372, y: 24, size: 52 },
  Spot { x: 1396, y: 104, size: 38 }, Spot { x: 1384, y: 330, size: 42 },
  Spot { x: 880, y: 708, size: 36 }, Spot { x: 935, y: 712, size: 28 },
  Spot { x: 560, y: -8, size: 34 },
]

pub view Meadow() {
  <svg class="meadow" viewBox="0 0 {field.width} {field.height}" aria-hidden="true">
    <g transform="translate({field.left} {field.top})">
      for row in 0..field.rows {
        for column in 0..field.columns {
          <rect
            class="plot"
            x={column * field.plot_size + 5}
            y={row * field.plot_size + 5}
            width={field.plot_size - 10}
            height={field.plot_size - 10}
            rx="16"
          />
        }
      }
    </g>
    <path class="grass" d={grass()}/>
    <path class="wildflowers" stroke="#fff6dc" d={wildflowers(2)}/>
    <path class="wildflowers" stroke="#ffd45e" d={wildflowers(3)}/>
    <path class="wildflowers" stroke="#e8806c" d={wildflowers(4)}/>
    <Pond/>
    for i, tree in trees key i { <Tree tree={tree}/> }
  </svg>
}

view Pond() {
  <path class="pond" d="M1420 540c-60 -24 -112 4 -116 56s-62 50 -58 120h174z"/>
  <path class="lilies" d="M1352 604h0m24 20h0m-70 46h0"/>
}

view Tree(tree: Spot) {
  <g class="tree" transform="translate({tree.x} {tree.y}) scale({F64(tree.size) / 10.0})">
    <circle class="tree-shadow" cx="2" cy="2.6" r="10.4"/>
    <path stroke="#2f5d3a" stroke-width="10" d="M-5 -2h0M0 -5h0M5 -1h0M3 5h0M-3 5h0M0 0h0"/>
    <path stroke="#41773f" stroke-width="7" d="M-5 -3h0M-.5 -5.5h0M3 -2h0M-3 2h0M0 0h0"/>
    <path stroke="#5b9148" stroke-width="4" d="M-5 -4h0M-2 -6h0M-2 -2h0"/>
  </g>
}
