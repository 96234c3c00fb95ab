// The panels, and how they're wired into chains.
import bytes { Bytes }
import json { Json }
import ./field { Plot }
import ./pitch { Root }

pub const longest_chain = 12

// Each chain feeds a flower, and is known by that flower's name.
pub table Flower | label: Str   | color: Literal | first_root: Root {
  poppy          | "Poppy"      | "#ff8272"      | :c2
  marigold       | "Marigold"   | "#ffb347"      | :f2
  cornflower     | "Cornflower" | "#7cc4ff"      | :a2
  lavender       | "Lavender"   | "#c5a3ff"      | :g2
  mint           | "Mint"       | "#6fe8c0"      | :c2
  foxglove       | "Foxglove"   | "#ff9ad5"      | :f2
  primrose       | "Primrose"   | "#f4ef7a"      | :d2
  daisy          | "Daisy"      | "#f3f1ea"      | :c3
}

pub Flower is Json
pub Flower is Bytes

// A panel has room to name only one chain. A loose one names none, and gives no power.
pub data Panel { plot: Plot, has_bypass: Bool = false, chain: Flower? = none }

// A chain's wire runs through its panels in the order that they have here.
pub type Farm { pub readonly panels: List<Panel>, roots: Map<Flower, Root> }
  // allow(slow-guard): There are only 50 plots, so a longer list fails by its 51st panel.
  claim every later in 0..@panels.size {
    every earlier in 0..later { @panels[earlier].plot != @panels[later].plot }
  }
  claim every flower in Flower.all { length_of(@panels, flower) <= longest_chain }

pub Farm is Json
pub Farm is Bytes

fn length_of(panels: [Panel], flower: Flower) -> Size {
  panels.count(panel => panel.chain == flower)
}

pub fn Farm.new() -> Farm { Farm { panels: [], roots: Map() } }

pub fn Farm.panel_at(self, plot: Plot) -> Panel? { @panels.first_where(it => it.plot == plot) }

// A chain's panels, from its flower to its far end.
pub fn Farm.chain(self, flower: Flower) -> List<Panel> {
  claim result.size <= longest_chain
  claim every panel in @panels { result.has(panel) == (panel.chain == flower) }

  @panels.filter(panel => panel.chain == flower)
}

pub proof fn no_panel_is_in_two_chains(farm: Farm, flower: Flower, other: Flower) {
  require flower != other
  claim every panel in farm.chain(flower) {
    every other_panel in farm.chain(other) { panel.plot != other_panel.plot }
  }
}

pub proof fn each_wired_panel_is_counted_once(panels: [Panel]) {
  claim Flower.all.sum(flower => panels.count(panel => panel.chain == flower))
    == panels.count(panel => panel.chain is not none)
}

// The flowers that have a chain.
pub fn Farm.flowers(self) -> List<Flower> {
  Flower.all.filter(flower => length_of(@panels, flower) > 0)
}

pub fn Farm.spare_flower(self) -> Flower? {
  Flower.all.first_where(flower => length_of(@panels, flower) == 0)
}

pub fn Farm.root(self, flower: Flower) -> Root { @roots.get(flower) else flower.first_root }

pub fn Farm.tune(edit self, flower: Flower, root: Root) {
  claim @root(flower) == root and @panels == old @panels
  claim every other: Flower { other == flower or @root(other) == (old self).root(other) }

  @roots[flower] = root
}

// Puts a loose panel on a plot, unless there's a panel there.
pub fn Farm.lay(edit self, plot: Plot) {
  claim @panels
    == if old @panels.any(it => it.plot == plot) {
      old @panels
    } else {
      old @panels + [Panel { plot }]
    }

  if @position_of(plot) is none { @panels.push(Panel { plot }) }
}

// If the panel was in a chain, the wire closes up around the gap.
pub fn Farm.remove(edit self, plot: Plot) {
  claim @panels == old @panels.filter(it => it.plot != plot)

  if @position_of(plot) is some(position) { _ = @panels.remove(position) }
}

// The panel keeps its bypass and its place in its chain. It stays put if the other plot is taken.
pub fn Farm.move(edit self, from: Plot, to: Plot) {
  spec is_free = every panel in old @panels { panel.plot != to }
  claim @panels == old @panels.map(it => if is_free and it.plot == from {
    Panel { ..it, plot: to }
  } else {
    it
  })

  position = @position_of(from) else return
  if @position_of(to) is none { @panels[position].plot = to }
}

pub fn Farm.set_bypass(edit self, plot: Plot, has_bypass: Bool) {
  claim @panels
    == old @panels.map(it => if it.plot == plot { Panel { ..it, has_bypass } } else { it })

  position = @position_of(plot) else return
  @panels[position].has_bypass = has_bypass
}

// Adds a plot's panel to the end of a chain, and so takes it out of any other. An empty plot gets a
// new panel. Nothing happens if the chain is full.
pub fn Farm.wire(edit self, plot: Plot, flower: Flower) {
  spec had_bypass = any panel in old @panels { panel.plot == plot and panel.has_bypass }
  claim @panels
    == if length_of(old @panels, flower) < longest_chain {
      old @panels.filter(it => it.plot != plot)
        + [Panel { plot, has_bypass: had_bypass, chain: flower }]
    } else {
      old @panels
    }

  if length_of(@panels, flower) == longest_chain { return }
  has_bypass = @panel_at(plot)?.has_bypass else false
  @remove(plot)
  @panels.push(Panel { plot, has_bypass, chain: flower })
}

// Leaves a panel standing loose.
pub fn Farm.unwire(edit self, plot: Plot) {
  claim @panels
    == old @panels.map(it => if it.plot == plot { Panel { ..it, chain: none } } else { it })

  position = @position_of(plot) else return
  @panels[position].chain = none
}

pub fn Farm.unwire_chain(edit self, flower: Flower) {
  claim @panels
    == old @panels.map(it => if it.chain == flower { Panel { ..it, chain: none } } else { it })
  claim identical(@roots, old @roots)

  wired = @chain(flower)
  for done, panel in wired {
    invariant @panels
      == old @panels.map(it => if wired[..done].has(it) { Panel { ..it, chain: none } } else { it })

    @unwire(panel.plot)
  }
}

pub fn Farm.set_chain_bypasses(edit self, flower: Flower, has_bypass: Bool) {
  claim @panels
    == old @panels.map(it => if it.chain == flower { Panel { ..it, has_bypass } } else { it })
  claim identical(@roots, old @roots)

  wired = @chain(flower)
  for done, panel in wired {
    invariant @panels
      == old @panels.map(it => if wired[..done].has(it) { Panel { ..it, has_bypass } } else { it })

    @set_bypass(panel.plot, has_bypass)
  }
}

fn Farm.position_of(self, plot: Plot) -> Size? { @panels.find_where(it => it.plot == plot) }
