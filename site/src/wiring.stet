// What a drag with the Wire tool does to a chain.
import ./farm { Farm, Flower }
import ./field { Plot }

pub type Wiring {
  flower: Flower,

  // The whole chain, as it will be if the hand lets go now.
  planned_chain: List<Plot>,

  // The chain as it was before the hand began to go back along it. Until then, the two are the
  // same. After that, this leaves out the plots that the hand picks up in its gaps.
  retraced_wire: List<Plot>,

  // A mere click on a chain mustn't cut it short, so the plan counts only once this is true.
  has_changed: Bool,
}

// A wire carries on from a wired panel, and starts a new chain anywhere else, if a flower is spare.
pub fn Wiring.start(farm: Farm, plot: Plot) -> Wiring? {
  if farm.panel_at(plot)?.chain is some(flower) {
    plots = farm.chain(flower).map(panel => panel.plot)
    position = plots.find(plot) else panic("a wired panel is in its chain")
    kept = plots[..position + 1]
    return Wiring { flower, planned_chain: kept, retraced_wire: kept, has_changed: false }
  }

  flower = try farm.spare_flower()
  Wiring { flower, planned_chain: [plot], retraced_wire: [plot], has_changed: true }
}

pub fn Wiring.is_full(self) -> Bool { @planned_chain.size >= farm.longest_chain }

// Going back along the wire takes it up again, with whatever was picked up in its gaps.
pub fn Wiring.reach(edit self, plot: Plot) {
  // While the hand keeps to the wire's last stretch, that wire isn't forgotten, whatever is
  // crossed. At the stretch's other end, the chain is just the wire up to there.
  spec wire = old @retraced_wire
  claim if is_on_last_stretch(wire, old @planned_chain)
      and is_on_last_stretch(wire, [plot])
      and old @planned_chain.last() != plot {
    if wire.find(plot) == wire.size - 2 {
      @planned_chain == wire[..wire.size - 1] and @retraced_wire == @planned_chain and @has_changed
    } else {
      @retraced_wire == wire and is_on_last_stretch(wire, @planned_chain)
    }
  }

  end = @planned_chain.last() else panic("a chain keeps its first plot")
  if plot == end { return }
  is_along_wire = is_along(@retraced_wire, end, plot)
  if is_along_wire and @retraced_wire.find(plot) is some(position) {
    // The hand is back at one of the wire's own panels.
    @planned_chain = @retraced_wire[..position + 1]
    @has_changed = true

    // The wire may only be passing over any other panel, on its way to this one.
    if position == @retraced_wire.size - 2 { _ = @retraced_wire.pop() }
  } else if @planned_chain.size >= 2 and @planned_chain[@planned_chain.size - 2] == plot {
    // The hand has turned round in a gap, and is back at a plot that it picked up there. That isn't
    // one of the wire's panels, so the case above can't find it.
    _ = @planned_chain.pop()
    @has_changed = true
  } else if not @planned_chain.has(plot) and not @is_full() {
    @planned_chain.push(plot)
    @has_changed = true
  }

  if not is_along_wire { @retraced_wire = @planned_chain }
}

spec fn is_on_last_stretch(wire: [Plot], path: [Plot]) -> Bool {
  wire.size >= 2
    and path.last() is some(end)
    and end.is_between(wire[wire.size - 2], wire[wire.size - 1])
}

// Whether one stretch of the wire, from a panel to the next, passes by both plots.
fn is_along(wire: [Plot], from: Plot, to: Plot) -> Bool {
  any i in 1..wire.size {
    from.is_between(wire[i - 1], wire[i]) and to.is_between(wire[i - 1], wire[i])
  }
}

pub fn Wiring.apply_to(self, edit farm: Farm) {
  if not @has_changed { return }
  farm.unwire_chain(@flower)
  for plot in @planned_chain { farm.wire(plot, @flower) }
}
