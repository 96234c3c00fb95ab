// The proofs that shade never increases total power, and that blended clouds don't pile up. None of
// this runs.
import ./circuit
import ./cloud { Cloud, Kind }
import ./farm { Flower }
import ./field { Plot, Point }
import ./garden { Garden, total_power_is_the_sum_of_the_chains }
import ./tone { total_watts }
import ./wind { Drift }

// This covers any two skies over one farm, whether a cloud has moved, grown or been added.
pub proof fn shade_never_increases_total_power(
  shaded: Garden,
  shaded_drift: Drift,
  sunny: Garden,
  sunny_drift: Drift,
) {
  require identical(shaded.farm, sunny.farm)
  require every panel in sunny.farm.panels {
    shaded.light_on(panel.plot, shaded_drift) <= sunny.light_on(panel.plot, sunny_drift)
  }

  claim total_watts(shaded.tones(shaded_drift)) <= total_watts(sunny.tones(sunny_drift))

  // No chain gains, so their sum doesn't.
  prove every flower in Flower.all {
    shaded.chain_watts(flower, shaded_drift) <= sunny.chain_watts(flower, sunny_drift)
  } by {
    circuit.shade_never_helps_a_chain(
      shaded.own_members(flower, shaded_drift),
      sunny.own_members(flower, sunny_drift),
    )
  }

  total_power_is_the_sum_of_the_chains(shaded, shaded_drift)
  total_power_is_the_sum_of_the_chains(sunny, sunny_drift)
}

pub proof fn a_new_cloud_never_adds_power(
  before: Garden,
  after: Garden,
  added: Cloud,
  drift: Drift,
) {
  require identical(after.farm, before.farm) and after.clouds == before.clouds + [added]
  require after.is_blended == before.is_blended
  claim total_watts(after.tones(drift)) <= total_watts(before.tones(drift))

  // The new cloud brightens no panel, so the rule above applies.
  prove every panel in before.farm.panels {
    after.light_on(panel.plot, drift) <= before.light_on(panel.plot, drift)
  } by {
    // That's so at every point of the ground, and so at this panel's middle.
    ground = panel.plot.center()
    if before.is_blended {
      cloud.a_matched_blended_sky_is_no_darker(after.clouds, drift, before.clouds, drift, ground)
    } else {
      // The prover can do without this, but it shows the half for Blend off.
      cloud.a_cloud_never_brightens(before.clouds, after.clouds, added, ground, drift)
    }
  }

  shade_never_increases_total_power(after, drift, before, drift)
}

// A stroke that goes on makes its cloud thicker, and nowhere thinner (Cloud.draw_to).
pub proof fn thicker_clouds_never_add_power(thick: Garden, thin: Garden, drift: Drift) {
  require identical(thick.farm, thin.farm) and thick.clouds.size == thin.clouds.size
  require thick.is_blended == thin.is_blended
  require if thin.is_blended {
    every i in 0..thin.clouds.size { thick.clouds[i].kind == thin.clouds[i].kind }
  }

  require every i in 0..thin.clouds.size {
    every point: Point {
      thick.clouds[i].shade_on(point, drift) >= thin.clouds[i].shade_on(point, drift)
    }
  }

  claim total_watts(thick.tones(drift)) <= total_watts(thin.tones(drift))

  prove every panel in thin.farm.panels {
    thick.light_on(panel.plot, drift) <= thin.light_on(panel.plot, drift)
  } by {
    ground = panel.plot.center()
    if thin.is_blended {
      cloud.a_matched_blended_sky_is_no_darker(thick.clouds, drift, thin.clouds, drift, ground)
    } else {
      cloud.a_thicker_cloud_never_brightens(thick.clouds, thin.clouds, ground, drift)
    }
  }

  shade_never_increases_total_power(thick, drift, thin, drift)
}

pub proof fn losing_a_cloud_never_costs_power(
  before: Garden,
  after: Garden,
  lost: Size,
  drift: Drift,
) {
  require identical(after.farm, before.farm) and lost < before.clouds.size
  require after.clouds == before.clouds[..lost] + before.clouds[lost + 1..]
  require after.is_blended == before.is_blended
  claim total_watts(after.tones(drift)) >= total_watts(before.tones(drift))

  prove every panel in before.farm.panels {
    before.light_on(panel.plot, drift) <= after.light_on(panel.plot, drift)
  } by {
    ground = panel.plot.center()
    if before.is_blended {
      cloud.a_matched_blended_sky_is_no_darker(before.clouds, drift, after.clouds, drift, ground)
    } else {
      cloud.losing_a_cloud_never_darkens(before.clouds, after.clouds, lost, ground, drift)
    }
  }

  shade_never_increases_total_power(before, drift, after, drift)
}

// Clouds of other kinds may be anywhere else in the sky.
pub proof fn a_blended_kind_never_piles_up(garden: Garden, kind: Kind, plot: Plot, drift: Drift) {
  require garden.is_blended
  require every it in garden.clouds { it.kind == kind or it.shade_on(plot.center(), drift) == 0 }
  claim if kind == :haze { garden.light_on(plot, drift) >= 60 }
  claim if kind == :cumulus { garden.light_on(plot, drift) >= 20 }
}
