// What a press and a drag do with each tool.
//
// A gesture only records where it has been, and is applied to the garden afresh whenever it grows,
// or the wind blows. So it can be heard while it's being made, and nothing has to be put back if
// it's abandoned.
import ./cloud { Cloud, Kind }
import ./farm { Flower }
import ./field { Plot, Point, Spot }
import ./garden { Garden, differs_only_in_motion }
import ./wind { Drift, Shift }
import ./wiring { Wiring }

pub type Tool = wire | bypass | panel | cloud(Kind) | erase | carry

pub type Gesture =
  | wiring(Wiring)
  | fitting(plots: List<Plot>, has_bypass: Bool)
  | laying(plots: List<Plot>)
  | moving(from: Plot, to: Plot)
  | drawing(Cloud)
  | erasing_panels(plots: List<Plot>)
  | erasing_cloud(position: Size)
  | carrying(position: Size, held_at: Shift)

pub table Refusal | message: Str {
  off_the_plots   | "Panels go on the mown plots. Start on one of those."
  no_panel        | "A bypass goes on a panel. Press on one."
  no_spare_flower | "All eight flowers have a chain. Extend one, or unwire one to make room."
  sky_is_full     | "The sky holds eight clouds. Erase one to make room."
  no_cloud        | "There's only clear sky there. Press on a cloud to carry it."
}

pub fn Gesture.new(tool: Tool, garden: Garden, point: Point, drift: Drift) -> Gesture {
  claim if tool is :cloud(_) { succeeds == (garden.clouds.size < 8) }
  claim if tool is :carry {
    succeeds == any it in garden.clouds { it.shade_on(point, drift) > 0 }
  }

  // Picking a cloud up doesn't move it.
  claim if tool is :carry and succeeds {
    result is :carrying(position, held_at)
      and garden.cloud_over(point, drift) == position
      and held_at == garden.clouds[position].shift(drift)
  }

  panel = if point.plot() is some(plot) { garden.farm.panel_at(plot) } else { none }
  match tool {
    :wire => {
      plot = point.plot() else fail Refusal.off_the_plots
      :wiring(Wiring.start(garden.farm, plot) else fail Refusal.no_spare_flower)
    }
    :bypass => {
      pressed = panel else fail Refusal.no_panel
      :fitting([pressed.plot], not pressed.has_bypass)
    }
    :panel => {
      plot = point.plot() else fail Refusal.off_the_plots
      if panel is none { :laying([plot]) } else { :moving(plot, plot) }
    }
    :cloud(kind) => {
      if garden.clouds.size == cloud.most_clouds { fail Refusal.sky_is_full }
      :drawing(Cloud(kind, cloud.shift_of_new_cloud(drift, wind.full_pace).above(point)))
    }
    :erase => {
      overhead = garden.cloud_over(point, drift)

      // The grass around a panel counts as the panel, unless there's a cloud on it.
      if panel is some(pressed) and (overhead is none or point.is_on_panel_at(pressed.plot)) {
        return :erasing_panels([pressed.plot])
      }

      :erasing_cloud(overhead else return :erasing_panels([]))
    }
    :carry => {
      position = garden.cloud_over(point, drift) else fail Refusal.no_cloud
      :carrying(position, garden.clouds[position].shift(drift))
    }
  }
}

pub fn Gesture.drag(edit self, from: Spot, to: Spot, drift: Drift) {
  claim if old self is :carrying(position, held_at) {
    self == :carrying(position, held_at.moved(to.x - from.x, to.y - from.y))
  }

  if edit self is :carrying(_, held_at) {
    held_at = held_at.moved(to.x - from.x, to.y - from.y)
    return
  }

  // The other tools slide along the scene's edge. A quick drag is reported in long jumps, so they
  // visit the points in between.
  for point in from.nearest_point().line_to(to.nearest_point()) { @visit(point, drift) }
}

fn Gesture.visit(edit self, point: Point, drift: Drift) {
  if edit self is :drawing(drawn) { return drawn.draw_to(drawn.above(point, drift)) }
  plot = point.plot() else return

  // A plot's corners don't count, so that a diagonal drag doesn't catch the plots beside it.
  if not point.is_near(plot.center(), field.plot_size / 2) { return }
  match edit self {
    :wiring(wiring) => wiring.reach(plot)
    :fitting(plots, _) | :laying(plots) | :erasing_panels(plots) => {
      if not plots.has(plot) { plots.push(plot) }
    }
    :moving(_, to) => to = plot
    :drawing(_) | :erasing_cloud(_) | :carrying(_, _) => {}
  }
}

pub fn Gesture.applied_to(self, take garden: Garden, drift: Drift) -> Garden {
  // The tools for the sky leave the farm alone, and the other way round.
  claim if self is :drawing(_) | :erasing_cloud(_) | :carrying(_, _) {
    identical(result.farm, old garden.farm)
  } else {
    result.clouds == old garden.clouds
  }

  // A cloud that's drawn is kept, up to the eighth, and the eraser takes just the one that it's on.
  claim if self is :drawing(drawn) and old garden.clouds.size < 8 {
    result.clouds == old garden.clouds + [drawn]
  }

  claim if self is :erasing_cloud(position) {
    result.clouds == (old garden.clouds)[..position] + (old garden.clouds)[position + 1..]
  }

  // However far the wind has blown, a cloud that's held is where the hand has it.
  claim if self is :carrying(position, held_at) {
    result.clouds[position].shift(drift).is_same_place(held_at)
      and result.clouds[position].pace == (old garden.clouds)[position].pace
      and differs_only_in_motion(old garden, result, position)
  }

  claim result.wind == old garden.wind and result.is_blended == old garden.is_blended
  claim every flower: Flower { result.farm.root(flower) == (old garden).farm.root(flower) }

  match self {
    :wiring(wiring) => wiring.apply_to(edit garden.farm)
    :fitting(plots, has_bypass) => for plot in plots { garden.farm.set_bypass(plot, has_bypass) }
    :laying(plots) => for plot in plots { garden.farm.lay(plot) }
    :moving(from, to) => garden.farm.move(from, to)
    :drawing(drawn) => garden.add_cloud(drawn)
    :erasing_panels(plots) => for plot in plots { garden.farm.remove(plot) }
    :erasing_cloud(position) => garden.remove_cloud(position)
    :carrying(position, held_at) => garden.move_cloud(position, held_at, drift)
  }

  garden
}

// Why going further does nothing, if that's so.
pub fn Gesture.limit(self) -> Text? {
  match self {
    :wiring(wiring) if wiring.is_full() => {
      "That's as long as a chain gets: {farm.longest_chain} panels."
    }
    :drawing(drawn) if drawn.is_full() =>
      "That's as long as a cloud gets. Let go, and draw another."
    else => none
  }
}
