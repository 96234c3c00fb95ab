// Everything that a listener makes, and what it gives at a moment.
import bytes { Bytes }
import json { Json }
import ./circuit { Light, Member }
import ./cloud { Cloud }
import ./farm { Farm, Flower }
import ./field { Plot, Point }
import ./shade
import ./tone { Tone, total_watts }
import ./wind { Drift, Pace, Shift, Wind }

pub type Clouds = List<Cloud> where it.size <= cloud.most_clouds

pub data Garden { farm: Farm, clouds: Clouds = [], wind: Wind = Wind {}, is_blended: Bool = false }
pub Garden is Json
pub Garden is Bytes

// Nothing happens if the sky is full.
pub fn Garden.add_cloud(edit self, added: Cloud) {
  claim @clouds == if old @clouds.size < 8 { old @clouds + [added] } else { old @clouds }
  claim identical(@farm, old @farm) and @wind == old @wind and @is_blended == old @is_blended
  claim every drift: Drift {
    total_watts(@tones(drift)) <= total_watts((old self).tones(drift))
  }

  if @clouds.size == cloud.most_clouds { return }
  @clouds = @clouds + [added]
  prove every drift: Drift {
    total_watts(@tones(drift)) <= total_watts((old self).tones(drift))
  } by {
    shade.a_new_cloud_never_adds_power(old self, self, added, drift)
  }
}

pub fn Garden.remove_cloud(edit self, position: Size) {
  require position < @clouds.size
  claim @clouds == (old @clouds)[..position] + (old @clouds)[position + 1..]
  claim identical(@farm, old @farm) and @wind == old @wind and @is_blended == old @is_blended
  claim every drift: Drift {
    total_watts(@tones(drift)) >= total_watts((old self).tones(drift))
  }

  @clouds = @clouds[..position] + @clouds[position + 1..]
  prove every drift: Drift {
    total_watts(@tones(drift)) >= total_watts((old self).tones(drift))
  } by {
    shade.losing_a_cloud_never_costs_power(old self, self, position, drift)
  }
}

pub fn Garden.set_pace(edit self, position: Size, pace: Pace, drift: Drift) {
  require position < @clouds.size
  claim @clouds[position].pace == pace
  claim differs_only_in_motion(old self, self, position)

  // Nothing jumps, so nothing is heard to.
  claim every i, cloud in old @clouds { @clouds[i].shift(drift) == cloud.shift(drift) }
  claim every plot: Plot { @light_on(plot, drift) == (old self).light_on(plot, drift) }

  @clouds[position].set_pace(pace, drift)
}

// If that's where the cloud is anyway, nothing changes, and so there's nothing to undo.
pub fn Garden.move_cloud(edit self, position: Size, to: Shift, drift: Drift) {
  require position < @clouds.size
  claim @clouds[position].shift(drift).is_same_place(to)
  claim @clouds[position].pace == old @clouds[position].pace
  claim differs_only_in_motion(old self, self, position)
  claim (@clouds == old @clouds) == (old @clouds)[position].shift(drift).is_same_place(to)

  if @clouds[position].shift(drift).is_same_place(to) { return }
  @clouds[position].start = to.before(drift, @clouds[position].pace)
}

// The last drawn of the clouds that shade this point.
pub fn Garden.cloud_over(self, ground: Point, drift: Drift) -> Size? {
  claim if result is some(top) {
    top < @clouds.size and @clouds[top].shade_on(ground, drift) > 0
  }

  claim every i, cloud in @clouds {
    cloud.shade_on(ground, drift) == 0 or (result is some(top) and i <= top)
  }

  @clouds.find_last_where(it => it.shade_on(ground, drift) > 0)
}

pub fn Garden.light_on(self, plot: Plot, drift: Drift) -> Light {
  if @is_blended {
    cloud.blended_light_through(@clouds, plot.center(), drift)
  } else {
    cloud.light_through(@clouds, plot.center(), drift)
  }
}

// There's one tone for each chain, even one that's in the dark, and there are no others.
pub fn Garden.tones(self, drift: Drift) -> List<Tone> {
  claim every panel in @farm.panels {
    if panel.chain is some(flower) {
      any tone in result { tone.flower == flower }
    }
  }

  claim every tone in result {
    any panel in @farm.panels { panel.chain == tone.flower }
  }

  claim every later in 0..result.size {
    every earlier in 0..later { result[earlier].flower != result[later].flower }
  }

  claim every tone in result {
    tone.arrangement == circuit.best_arrangement(@own_members(tone.flower, drift))
  }

  claim every tone in result { tone.root == @farm.root(tone.flower) }

  @farm.flowers().map(flower => @tone_of(flower, drift))
}

fn Garden.tone_of(self, flower: Flower, drift: Drift) -> Tone {
  arrangement = circuit.best_arrangement(@members(flower, drift))
  Tone { flower, root: @farm.root(flower), arrangement }
}

fn Garden.members(self, flower: Flower, drift: Drift) -> List<Member> {
  claim result == @own_members(flower, drift)

  @farm.chain(flower).map(panel => {
    Member { light: @light_on(panel.plot, drift), has_bypass: panel.has_bypass }
  })
}

// What follows are the rules that the code above is held to. None of it runs.

// One cloud may have another place or pace, but it keeps its shape and its turn in the list. The
// others are untouched, so they go just where they would have.
pub spec fn differs_only_in_motion(before: Garden, after: Garden, position: Size) -> Bool {
  identical(after.farm, before.farm)
    and after.wind == before.wind
    and after.is_blended == before.is_blended
    and after.clouds.size == before.clouds.size
    and every i, cloud in before.clouds {
      after.clouds[i].kind == cloud.kind
        and after.clouds[i].puffs == cloud.puffs
        and (i == position or after.clouds[i] == cloud)
    }
}

// A chain's members are the panels that name it, in order. Each has its own bypass, and the light
// that gets through the sky above its own middle.
pub spec fn Garden.own_members(self, flower: Flower, drift: Drift) -> [Member] {
  @farm.panels.filter(panel => panel.chain == flower).map(panel => Member {
    light: @light_under_sky(panel.plot.center(), drift),
    has_bypass: panel.has_bypass,
  })
}

pub spec fn Garden.light_under_sky(self, ground: Point, drift: Drift) -> Light {
  if not @is_blended { return cloud.light_through(@clouds, ground, drift) }
  cloud.blended_light_through(@clouds, ground, drift)
}

pub spec fn Garden.chain_watts(self, flower: Flower, drift: Drift) -> Int {
  circuit.best_arrangement(@own_members(flower, drift)).watts()
}

// A flower that has no chain adds nothing.
pub proof fn total_power_is_the_sum_of_the_chains(garden: Garden, drift: Drift) {
  claim total_watts(garden.tones(drift))
    == Flower.all.sum(flower => garden.chain_watts(flower, drift))

  prove every flower in Flower.all {
    garden.tone_of(flower, drift).watts() == garden.chain_watts(flower, drift)
  }

  prove every flower in Flower.all {
    garden.farm.flowers().has(flower) or garden.chain_watts(flower, drift) == 0
  }

  prove total_watts(garden.tones(drift))
    == garden.farm.flowers().sum(flower => garden.tone_of(flower, drift).watts())
  prove total_watts(garden.tones(drift))
    == garden.farm.flowers().sum(flower => garden.chain_watts(flower, drift))
}

// So no panel is counted twice or left out, and a loose one gives nothing.
pub proof fn a_clear_sky_gives_each_wired_panel_its_full_power(garden: Garden, drift: Drift) {
  require garden.clouds.is_empty()
  claim total_watts(garden.tones(drift))
    == 100 * garden.farm.panels.count(panel => panel.chain is not none)

  total_power_is_the_sum_of_the_chains(garden, drift)
  prove every flower in Flower.all {
    garden.chain_watts(flower, drift) == 100 * garden.farm.panels.count(it => it.chain == flower)
  } by {
    circuit.full_sun_bypasses_nothing(garden.own_members(flower, drift))
  }

  farm.each_wired_panel_is_counted_once(garden.farm.panels)
}
