// The sky that Share puts in a link. A link holds no drift, so its clouds are drawn afresh where
// the wind has taken them.
import ./cloud { Cloud, Puff }
import ./field { Plot, Point }
import ./garden { Garden }
import ./wind { Drift, Shift }

// The garden that looks, when the sky is at `to`, as this one does when it's at `from`.
pub fn redrawn(garden: Garden, from: Drift, to: Drift) -> Garden {
  claim identical(result.farm, garden.farm)
    and result.wind == garden.wind
    and result.is_blended == garden.is_blended
  claim every plot: Plot { result.light_on(plot, to) == garden.light_on(plot, from) }
  claim result.clouds.size == garden.clouds.size
    and every i, it in garden.clouds { result.clouds[i].pace == it.pace }

  moved = Garden { ..garden, clouds: garden.clouds.map(it => redrawn_cloud(it, from, to)) }
  prove every plot: Plot { moved.light_on(plot, to) == garden.light_on(plot, from) } by {
    ground = plot.center()
    if garden.is_blended {
      cloud.alike_blended_skies_light_alike(moved.clouds, to, garden.clouds, from, ground)
    } else {
      cloud.alike_skies_light_alike(moved.clouds, to, garden.clouds, from, ground)
    }
  }

  moved
}

fn redrawn_cloud(drawn: Cloud, from: Drift, to: Drift) -> Cloud {
  claim result.pace == drawn.pace
  claim every ground: Point {
    cloud.looks_alike(result, result.above(ground, to), drawn, drawn.above(ground, from))
  }

  here = drawn.shift(from)
  there = cloud.shift_of_new_cloud(to, drawn.pace)
  puffs = drawn.puffs.map(puff => Puff { ..puff, center: there.above(here.below(puff.center)) })
  prove every ground: Point {
    every center: Point {
      cloud.squared_distance(there.above(here.below(center)), there.above(ground))
        == cloud.squared_distance(center, here.above(ground))
    }
  } by {
    redrawing_keeps_distances(here, there, ground)
  }

  Cloud { ..drawn, puffs, start: Shift() }
}

proof fn redrawing_keeps_distances(from: Shift, to: Shift, ground: Point) {
  claim every center: Point {
    cloud.squared_distance(to.above(from.below(center)), to.above(ground))
      == cloud.squared_distance(center, from.above(ground))
  }
}
