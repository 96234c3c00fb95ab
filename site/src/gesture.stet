// What a press and a drag do with each tool.
//
// A gesture only records where it has been, and is applied to the garden afresh whenever it grows.
// So it can be heard while it's being made, and nothing has to be put back if it's abandoned.
import ./cloud { Cloud, Kind }
import ./farm { Farm, Flower }
import ./field { Plot, Point }
import ./garden { Garden }
import ./wind { Drift, Shift }

pub type Tool = wire | bypass | panel | cloud(Kind) | erase

pub type Gesture =
  | wiring(Wiring)
  | fitting(plots: List<Plot>, has_bypass: Bool)
  | laying(plots: List<Plot>)
  | moving(from: Plot, to: Plot)
  | drawing(Cloud)
  | erasing_panels(plots: List<Plot>)
  | erasing_cloud(position: Size)

// `path` is the whole chain as it will be. A mere click on a chain mustn't cut it short, so the
// path counts only once it `has_changed`.
pub data Wiring { flower: Flower, path: List<Plot>, has_changed: Bool }

pub table Refusal | message: Str {
  off_the_plots   | "Panels go on the mown plots. Start on one of those."
  no_panel        | "A bypass goes on a panel. Press on one."
  no_spare_flower | "All eight flowers have a chain. Extend one, or unwire one to make room."
  sky_is_full     | "The sky holds eight clouds. Erase one to make room."
}

pub fn Gesture.new(tool: Tool, garden: Garden, point: Point, drift: Drift) -> Gesture {
  claim if tool is :cloud(_) { succeeds == (garden.clouds.size < 8) }

  panel = if point.plot() is some(plot) { garden.farm.panel_at(plot) } else { none }
  match tool {
    :wire => :wiring(start_wiring(garden.farm, point.plot() else fail Refusal.off_the_plots))
    :bypass => {
      pressed = panel else fail Refusal.no_panel
      :fitting([pressed.plot], not pressed.has_bypass)
    }
    :panel => {
      plot = point.plot() else fail Refusal.off_the_plots
      if panel is none { :laying([plot]) } else { :moving(plot, plot) }
    }
    :cloud(kind) => {
      if garden.clouds.size == cloud.most_clouds { fail Refusal.sky_is_full }
      :drawing(Cloud(kind, Shift().after(drift, wind.full_pace).above(point)))
    }
    :erase => {
      overhead = garden.clouds.find_last_where(it => it.shade_on(point, drift) > 0)

      // The grass around a panel counts as the panel, unless there's a cloud on it.
      if panel is some(pressed) and (overhead is none or point.is_on_panel_at(pressed.plot)) {
        return :erasing_panels([pressed.plot])
      }

      :erasing_cloud(overhead else return :erasing_panels([]))
    }
  }
}

// A wire carries on from a wired panel, and starts a new chain anywhere else.
fn start_wiring(farm: Farm, plot: Plot) -> Wiring {
  if farm.panel_at(plot)?.chain is some(flower) {
    plots = farm.chain(flower).map(panel => panel.plot)
    position = plots.find(plot) else panic("a wired panel is in its chain")
    return Wiring { flower, path: plots[..position + 1], has_changed: false }
  }

  flower = farm.spare_flower() else fail Refusal.no_spare_flower
  Wiring { flower, path: [plot], has_changed: true }
}

// A quick drag is reported in long jumps, so this visits the points in between.
pub fn Gesture.drag(edit self, from: Point, to: Point, drift: Drift) {
  for point in from.line_to(to) { @visit(point, drift) }
}

fn Gesture.visit(edit self, point: Point, drift: Drift) {
  if edit self is :drawing(drawn) { return drawn.draw_to(drawn.above(point, drift)) }
  plot = point.plot() else return

  // A plot's corners don't count, so that a diagonal drag doesn't catch the plots beside it.
  if not point.is_near(plot.center(), field.plot_size / 2) { return }
  match edit self {
    :wiring(wiring) => wiring.reach(plot)
    :fitting(plots, _) | :laying(plots) | :erasing_panels(plots) => {
      if not plots.has(plot) { plots.push(plot) }
    }
    :moving(_, to) => to = plot
    :drawing(_) | :erasing_cloud(_) => {}
  }
}

// Going back along the wire takes it up again.
fn Wiring.reach(edit self, plot: Plot) {
  if @path.size >= 2 and @path[@path.size - 2] == plot {
    _ = @path.pop()
    @has_changed = true
  } else if not @path.has(plot) and @path.size < farm.longest_chain {
    @path.push(plot)
    @has_changed = true
  }
}

pub fn Gesture.applied_to(self, take garden: Garden) -> Garden {
  // The tools for the sky leave the farm alone, and the other way round.
  claim if self is :drawing(_) | :erasing_cloud(_) {
    identical(result.farm, old garden.farm)
  } else {
    result.clouds == old garden.clouds
  }

  // A cloud that's drawn is kept, up to the eighth, and the eraser takes just the one that it's on.
  claim if self is :drawing(drawn) and old garden.clouds.size < 8 {
    result.clouds == old garden.clouds + [drawn]
  }

  claim if self is :erasing_cloud(position) {
    result.clouds == (old garden.clouds)[..position] + (old garden.clouds)[position + 1..]
  }

  claim result.wind == old garden.wind
  claim every flower: Flower { result.farm.root(flower) == (old garden).farm.root(flower) }

  match self {
    :wiring(wiring) => if wiring.has_changed {
      garden.farm.unwire_chain(wiring.flower)
      for plot in wiring.path { garden.farm.wire(plot, wiring.flower) }
    }
    :fitting(plots, has_bypass) => for plot in plots { garden.farm.set_bypass(plot, has_bypass) }
    :laying(plots) => for plot in plots { garden.farm.lay(plot) }
    :moving(from, to) => garden.farm.move(from, to)
    :drawing(drawn) => garden.add_cloud(drawn)
    :erasing_panels(plots) => for plot in plots { garden.farm.remove(plot) }
    :erasing_cloud(position) => garden.remove_cloud(position)
  }

  garden
}

// Why going further does nothing, if that's so.
pub fn Gesture.limit(self) -> Text? {
  match self {
    :wiring(wiring) if wiring.path.size == farm.longest_chain => {
      "That's as long as a chain gets: {farm.longest_chain} panels."
    }
    :drawing(drawn) if drawn.is_full() =>
      "That's as long as a cloud gets. Let go, and draw another."
    else => none
  }
}
