// Everything that a listener makes, and what it gives at a moment.
import bytes { Bytes }
import json { Json }
import ./chord { Chord }
import ./circuit { Arrangement, Light, Member }
import ./cloud { Cloud, Puff }
import ./farm { Farm, Flower }
import ./field { Plot }
import ./pitch { Root }
import ./wind { Drift, Wind }

pub type Clouds = List<Cloud> where it.size <= cloud.most_clouds

pub data Garden { farm: Farm, clouds: Clouds = [], wind: Wind = Wind {} }
pub Garden is Json
pub Garden is Bytes

// Nothing happens if the sky is full.
pub fn Garden.add_cloud(edit self, added: Cloud) {
  if @clouds.size < cloud.most_clouds { @clouds = @clouds + [added] }
}

pub fn Garden.remove_cloud(edit self, removed: Cloud) {
  position = @clouds.find(removed) else return
  @clouds = @clouds[..position] + @clouds[position + 1..]
}

// The garden that looks, when the sky is at `to`, as this one does when it's at `from`.
pub fn Garden.carried(self, from: Drift, to: Drift) -> Garden {
  clouds = @clouds.map(it => Cloud {
    kind: it.kind,
    puffs: it.puffs.map(puff => Puff { ..puff, center: to.above(from.below(puff.center)) }),
  })

  Garden { ..self, clouds }
}

// What one chain is playing.
pub data Tone { key flower: Flower, root: Root, arrangement: Arrangement }
  where arrangement.is_active.size <= farm.longest_chain

pub fn Tone.overtone(self) -> Size { @arrangement.overtone() }

pub fn Tone.panel_count(self) -> Size { @arrangement.is_active.size }

pub fn Tone.watts(self) -> Int { @arrangement.watts() }

pub fn Tone.is_silent(self) -> Bool { @watts() == 0 }

pub fn Tone.hertz(self) -> F64 { @root.hertz(@overtone()) }

pub fn Tone.note(self) -> pitch.Note { pitch.nearest_note(@hertz()) }

pub fn chord_of(tones: [Tone]) -> Chord {
  Chord(tones.filter(tone => not tone.is_silent()).map(tone => tone.note()))
}

// Separate chains add together.
pub fn total_watts(tones: [Tone]) -> Int {
  require tones.size <= Flower.all.size
  claim never panics

  tones.sum(tone => tone.watts())
}

pub fn watts_in_full_sun(tones: [Tone]) -> Int {
  tones.sum(tone => tone.panel_count() * circuit.full_sun)
}

pub fn Garden.light_on(self, plot: Plot, drift: Drift) -> Light {
  cloud.light_through(@clouds, drift.above(plot.center()))
}

// There's a tone for each chain, even one that's in the dark.
pub fn Garden.tones(self, drift: Drift) -> List<Tone> {
  claim every panel in @farm.panels {
    if panel.chain is some(flower) {
      any tone in result { tone.flower == flower }
    }
  }

  claim every tone in result {
    tone.arrangement == circuit.best_arrangement(@members(tone.flower, drift))
  }

  @farm.flowers().map(flower => @tone_of(flower, drift))
}

fn Garden.tone_of(self, flower: Flower, drift: Drift) -> Tone {
  arrangement = circuit.best_arrangement(@members(flower, drift))
  Tone { flower, root: @farm.root(flower), arrangement }
}

fn Garden.members(self, flower: Flower, drift: Drift) -> List<Member> {
  @farm.chain(flower).map(panel => {
    Member { light: @light_on(panel.plot, drift), has_bypass: panel.has_bypass }
  })
}

// This covers any two skies over one farm, whether a cloud has moved, grown or been added.
pub proof fn shade_never_increases_total_power(
  shaded: Garden,
  shaded_drift: Drift,
  sunny: Garden,
  sunny_drift: Drift,
) {
  require identical(shaded.farm, sunny.farm)
  require every panel in sunny.farm.panels {
    shaded.light_on(panel.plot, shaded_drift) <= sunny.light_on(panel.plot, sunny_drift)
  }

  claim total_watts(shaded.tones(shaded_drift)) <= total_watts(sunny.tones(sunny_drift))

  prove every flower in sunny.farm.flowers() {
    shaded.tone_of(flower, shaded_drift).watts() <= sunny.tone_of(flower, sunny_drift).watts()
  } by {
    circuit.shade_never_helps_a_chain(
      shaded.members(flower, shaded_drift),
      sunny.members(flower, sunny_drift),
    )
  }
}

pub proof fn a_new_cloud_never_adds_power(
  before: Garden,
  after: Garden,
  added: Cloud,
  drift: Drift,
) {
  require identical(after.farm, before.farm) and after.clouds == before.clouds + [added]
  claim total_watts(after.tones(drift)) <= total_watts(before.tones(drift))

  // The new cloud brightens no panel, so the rule above applies.
  prove every panel in before.farm.panels {
    after.light_on(panel.plot, drift) <= before.light_on(panel.plot, drift)
  } by {
    cloud.a_cloud_never_brightens(
      before.clouds,
      after.clouds,
      added,
      drift.above(panel.plot.center()),
    )
  }

  shade_never_increases_total_power(after, drift, before, drift)
}
