// How a chain's tone should sound.
import ./circuit
import ./farm { Farm, Flower }
import ./field
import ./garden { Garden }
import ./pitch
import ./wind { Drift }
import ./tone { Tone }

// `brightness` goes from 0 to 1, and `pan` from -1 at the left to 1 at the right.
pub data Voice { flower: Flower, hertz: F64, gain: F64, brightness: F64, pan: F64 }

// This is the gain of four panels in full sun. It leaves room for a field that's full of them.
const reference_gain = 0.085
const reference_watts = 400.0

// A chain in the dark has no voice.
pub fn voices_of(tones: [Tone], farm: Farm) -> List<Voice> {
  spec sounding = tones.filter(tone => tone.watts() != 0)
  claim result.size == sounding.size
  claim every voice in result { 40.0 < voice.hertz < 1600.0 }
  claim every i, tone in sounding {
    active_panels = tone.arrangement.is_active.count(active => active)
    result[i].flower == tone.flower and result[i].hertz == tone.root.hertz(1) * F64(active_panels)
  }

  prove every tone in sounding {
    tone.hertz() == tone.root.hertz(1) * F64(tone.overtone()) and 40.0 < tone.hertz() < 1600.0
  } by {
    pitch.an_overtone_is_a_multiple_of_its_root(tone.root, tone.overtone())
  }

  tones.filter(tone => not tone.is_silent()).map(tone => Voice {
    flower: tone.flower,
    hertz: tone.hertz(),
    gain: gain_for(tone.watts()),
    brightness: F64(tone.arrangement.current) / F64(circuit.full_sun),
    pan: pan_of(farm, tone.flower),
  })
}

// The gain grows a little more slowly than the power, so that a long chain doesn't drown a short
// one.
fn gain_for(watts: Int) -> F64 { reference_gain * (F64(watts) / reference_watts).pow(0.7) }

// A chain is heard from where it stands.
fn pan_of(farm: Farm, flower: Flower) -> F64 {
  panels = farm.chain(flower)
  middle = F64(panels.sum(panel => Int(panel.plot.center().x))) / F64(panels.size)
  2.0 * middle / F64(field.width) - 1.0
}

// This is the brief's rule, from the panels and the clouds to the pitch that's played.
pub proof fn a_chain_sings_the_overtone_of_its_active_panels(garden: Garden, drift: Drift) {
  claim every voice in voices_of(garden.tones(drift), garden.farm) {
    chosen = circuit.best_arrangement(garden.own_members(voice.flower, drift))
    active_panels = chosen.is_active.count(active => active)
    voice.hertz == garden.farm.root(voice.flower).hertz(1) * F64(active_panels)
  }
}

// A chain in a hole has no voice, and every other chain has exactly one.
pub proof fn a_chain_is_heard_just_when_it_has_power(garden: Garden, drift: Drift, flower: Flower) {
  spec voices = voices_of(garden.tones(drift), garden.farm)
  claim (any voice in voices { voice.flower == flower }) == (garden.chain_watts(flower, drift) > 0)
  claim every later in 0..voices.size {
    every earlier in 0..later { voices[earlier].flower != voices[later].flower }
  }

  if garden.tones(drift).first_where(tone => tone.flower == flower) is some(tone) {
    prove tone.watts() == garden.chain_watts(flower, drift)
    prove if tone.watts() != 0 { garden.tones(drift).filter(it => it.watts() != 0).has(tone) }
  } else {
    prove garden.own_members(flower, drift).is_empty()
  }
}

test "less power always has less gain" {
  for watts in 0..farm.longest_chain * circuit.full_sun {
    expect gain_for(watts) < gain_for(watts + 1)
  }
}
