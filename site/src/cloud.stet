// Clouds, and the light that gets through them.
import bytes { Bytes }
import json { Json }
import ./circuit { Light, full_sun }
import ./field { Point }
import ./wind { Drift, Pace, Shift }

pub const most_clouds = 8
pub const most_puffs = 30

// A stroke leaves a new puff each time that it has gone this far.
const puff_spacing = 44

pub type Percent = Int where 0 <= it <= 100

// `thickness` is how much light a puff stops at its core, and `core` is the share of its radius
// that's so thick. From there it thins out to its rim.
pub table Kind | label: Str | thickness: Percent | core: Percent | radius: Int {
  haze         | "Haze"     | 40                 | 20            | 130
  cumulus      | "Cumulus"  | 80                 | 55            | 92
  storm        | "Storm"    | 100                | 78            | 84
}

pub Kind is Json
pub Kind is Bytes

pub type Radius = Int where 1 <= it <= 200
pub data Puff { center: Point, radius: Radius }

pub type Puffs = List<Puff> where 1 <= it.size <= most_puffs

// Each cloud has a sky of its own, which its puffs are fixed in, and which slides over the ground.
// `start` is where that would be if the wind hadn't blown at all.
pub data Cloud { kind: Kind, puffs: Puffs, pace: Pace = wind.full_pace, start: Shift = Shift() }
pub Cloud is Json
pub Cloud is Bytes

pub fn Cloud.new(kind: Kind, center: Point) -> Cloud {
  Cloud { kind, puffs: [new_puff(kind, center, 0)] }
}

pub fn Cloud.shift(self, drift: Drift) -> Shift { @start.after(drift, @pace) }

// Where the sky of a cloud that's made now is. Such a cloud has the default `start`, so its sky has
// already slid by its share of the drift, and its puffs have to be placed to allow for that.
pub fn shift_of_new_cloud(drift: Drift, pace: Pace) -> Shift { Shift().after(drift, pace) }

// The point of its sky that's over this point of the ground.
pub fn Cloud.above(self, ground: Point, drift: Drift) -> Point { @shift(drift).above(ground) }

pub fn Cloud.shade_on(self, ground: Point, drift: Drift) -> Percent {
  @shade_at(@above(ground, drift))
}

// It goes on from where it is.
pub fn Cloud.set_pace(edit self, pace: Pace, drift: Drift) {
  claim @pace == pace and @shift(drift) == (old self).shift(drift)
  claim @kind == old @kind and @puffs == old @puffs

  @start = @shift(drift).before(drift, pace)
  @pace = pace
}

pub fn Cloud.is_full(self) -> Bool { @puffs.size == most_puffs }

// Follows a stroke that has reached this point.
pub fn Cloud.draw_to(edit self, point: Point) {
  // A cloud only grows.
  claim every place: Point { @shade_at(place) >= (old self).shade_at(place) }
  claim @kind == old @kind and @pace == old @pace and @start == old @start

  // It keeps up with the stroke, until it's full.
  claim @puffs.size == most_puffs or any puff in @puffs {
    squared_distance(puff.center, point) < puff_spacing * puff_spacing
  }

  last = @puffs[@puffs.size - 1]
  if @is_full() or squared_distance(last.center, point) < puff_spacing * puff_spacing { return }
  @puffs = @puffs + [new_puff(@kind, point, @puffs.size)]
}

// Puffs of uneven sizes make a stroke look like a cloud, and not like a sausage.
const puff_sizes = [100, 78, 112, 86, 104, 72, 94]

fn new_puff(kind: Kind, center: Point, index: Size) -> Puff {
  Puff { center, radius: kind.radius * puff_sizes[index % puff_sizes.size] / 100 }
}

// A cloud is as dark as its thickest puff at that point, so going over a stroke adds nothing.
pub fn Cloud.shade_at(self, point: Point) -> Percent {
  claim result <= @kind.thickness
  claim every puff in @puffs { puff.shade_at(point, @kind) <= result }
  claim any puff in @puffs { puff.shade_at(point, @kind) == result }

  var shade: Percent = 0
  for puff in @puffs { shade = max(shade, puff.shade_at(point, @kind)) }
  shade
}

fn Puff.shade_at(self, point: Point, kind: Kind) -> Percent {
  claim result <= kind.thickness
  claim if point == @center { result == kind.thickness }
  claim if squared_distance(@center, point) >= @radius * @radius { result == 0 }

  distance = squared_distance(@center, point)
  rim = @radius * @radius
  if distance >= rim { return 0 }
  core = rim * kind.core * kind.core / 10_000
  if distance <= core { return kind.thickness }
  kind.thickness * (rim - distance) / (rim - core)
}

// The sky wraps around, so the short way may be over an edge.
pub fn squared_distance(from: Point, to: Point) -> Int {
  across = (from.x - to.x).abs()
  down = (from.y - to.y).abs()
  x = min(across, field.width - across)
  y = min(down, field.height - down)
  x * x + y * y
}

// Each cloud stops its share of the light that the ones before it let through.
pub fn light_through(clouds: [Cloud], ground: Point, drift: Drift) -> Light {
  claim result == light_left(clouds, ground, drift)

  var light: Light = full_sun
  for cloud in clouds { light = light * (100 - cloud.shade_on(ground, drift)) / 100 }

  light
}

spec fn light_left(clouds: [Cloud], ground: Point, drift: Drift) -> Int {
  claim 0 <= result <= full_sun

  last = clouds.last() else return full_sun
  light_left(clouds[..clouds.size - 1], ground, drift) * (100 - last.shade_on(ground, drift)) / 100
}

// With Blend on, each kind stops its share of the light that the kinds before it let through.
pub fn blended_light_through(clouds: [Cloud], ground: Point, drift: Drift) -> Light {
  spec after_haze = 100 - blended_shade(clouds, :haze, ground, drift)
  spec after_cumulus = after_haze * (100 - blended_shade(clouds, :cumulus, ground, drift)) / 100
  claim result == after_cumulus * (100 - blended_shade(clouds, :storm, ground, drift)) / 100

  var light: Light = full_sun
  for kind in Kind.all {
    light = light * (100 - blended_shade(clouds, kind, ground, drift)) / 100
  }

  light
}

// The top cloud gives its kind's shade, unless it's thinner there than one under it. If it gave the
// shade even then, drawing a cloud's rim over another's core would add power.
fn blended_shade(clouds: [Cloud], kind: Kind, ground: Point, drift: Drift) -> Percent {
  claim result <= kind.thickness
  claim every cloud in clouds {
    cloud.kind != kind or cloud.shade_on(ground, drift) <= result
  }

  claim result == 0 or any cloud in clouds {
    cloud.kind == kind and cloud.shade_on(ground, drift) == result
  }

  var shade: Percent = 0
  for cloud in clouds {
    if cloud.kind == kind { shade = max(shade, cloud.shade_on(ground, drift)) }
  }

  shade
}

// These lemmas are for Blend off, when every cloud stacks. Those for Blend on come after them.

pub proof fn a_cloud_never_brightens(
  clouds: [Cloud],
  more: [Cloud],
  added: Cloud,
  ground: Point,
  drift: Drift,
) {
  require more == clouds + [added]
  claim light_through(more, ground, drift) <= light_through(clouds, ground, drift)
}

pub proof fn a_thicker_cloud_never_brightens(
  thick: [Cloud],
  thin: [Cloud],
  ground: Point,
  drift: Drift,
) {
  require thick.size == thin.size
  require every i in 0..thin.size {
    thick[i].shade_on(ground, drift) >= thin[i].shade_on(ground, drift)
  }

  claim light_through(thick, ground, drift) <= light_through(thin, ground, drift)

  if thin.is_empty() { return }
  last = thin.size - 1
  a_thicker_cloud_never_brightens(thick[..last], thin[..last], ground, drift)
}

pub proof fn losing_a_cloud_never_darkens(
  clouds: [Cloud],
  fewer: [Cloud],
  lost: Size,
  ground: Point,
  drift: Drift,
) {
  require lost < clouds.size and fewer == clouds[..lost] + clouds[lost + 1..]
  claim light_through(clouds, ground, drift) <= light_through(fewer, ground, drift)

  last = clouds.size - 1
  if lost == last { return }
  losing_a_cloud_never_darkens(clouds[..last], fewer[..last - 1], lost, ground, drift)
}

// Two clouds of one kind, whose puffs are as large, and as far from their own points.
pub spec fn looks_alike(near: Cloud, here: Point, far: Cloud, there: Point) -> Bool {
  near.kind == far.kind and near.puffs.size == far.puffs.size and every i, puff in near.puffs {
    puff.radius == far.puffs[i].radius
      and squared_distance(puff.center, here) == squared_distance(far.puffs[i].center, there)
  }
}

proof fn alike_clouds_shade_alike(near: Cloud, here: Point, far: Cloud, there: Point) {
  require looks_alike(near, here, far, there)
  claim near.shade_at(here) == far.shade_at(there)

  prove every i in 0..near.puffs.size {
    near.puffs[i].shade_at(here, near.kind) == far.puffs[i].shade_at(there, far.kind)
  }
}

pub proof fn alike_skies_light_alike(
  near: [Cloud],
  now: Drift,
  far: [Cloud],
  then: Drift,
  ground: Point,
) {
  require near.size == far.size
  require every i in 0..near.size {
    looks_alike(near[i], near[i].above(ground, now), far[i], far[i].above(ground, then))
  }

  claim light_through(near, ground, now) == light_through(far, ground, then)

  if near.is_empty() { return }
  last = near.size - 1
  alike_clouds_shade_alike(
    near[last],
    near[last].above(ground, now),
    far[last],
    far[last].above(ground, then),
  )
  alike_skies_light_alike(near[..last], now, far[..last], then, ground)
}

// These lemmas are for Blend on.

// A sky is at least as dark as another if it has a match for each of that one's clouds.
pub proof fn a_matched_blended_sky_is_no_darker(
  dark: [Cloud],
  now: Drift,
  bright: [Cloud],
  then: Drift,
  ground: Point,
) {
  require every thin in bright {
    any thick in dark {
      thick.kind == thin.kind and thick.shade_on(ground, now) >= thin.shade_on(ground, then)
    }
  }

  claim blended_light_through(dark, ground, now) <= blended_light_through(bright, ground, then)

  prove every kind: Kind {
    blended_shade(dark, kind, ground, now) >= blended_shade(bright, kind, ground, then)
  }
}

pub proof fn alike_blended_skies_light_alike(
  near: [Cloud],
  now: Drift,
  far: [Cloud],
  then: Drift,
  ground: Point,
) {
  require near.size == far.size
  require every i in 0..near.size {
    looks_alike(near[i], near[i].above(ground, now), far[i], far[i].above(ground, then))
  }

  claim blended_light_through(near, ground, now) == blended_light_through(far, ground, then)

  prove every i in 0..near.size {
    near[i].shade_on(ground, now) == far[i].shade_on(ground, then)
  } by {
    alike_clouds_shade_alike(
      near[i],
      near[i].above(ground, now),
      far[i],
      far[i].above(ground, then),
    )
  }

  // Neither is darker than the other.
  a_matched_blended_sky_is_no_darker(near, now, far, then, ground)
  a_matched_blended_sky_is_no_darker(far, then, near, now, ground)
}
