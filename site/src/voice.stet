// How a chain's tone should sound.
import ./circuit
import ./farm { Farm, Flower }
import ./field
import ./garden { Tone }

// `brightness` goes from 0 to 1, and `pan` from -1 at the left to 1 at the right.
pub data Voice { flower: Flower, hertz: F64, gain: F64, brightness: F64, pan: F64 }

// This is the gain of four panels in full sun. It leaves room for a field that's full of them.
const reference_gain = 0.085
const reference_watts = 400.0

// A chain in the dark has no voice.
pub fn voices_of(tones: [Tone], farm: Farm) -> List<Voice> {
  tones.filter(tone => not tone.is_silent()).map(tone => Voice {
    flower: tone.flower,
    hertz: tone.hertz(),
    gain: gain_for(tone.watts()),
    brightness: F64(tone.arrangement.current) / F64(circuit.full_sun),
    pan: pan_of(farm, tone.flower),
  })
}

// The gain grows a little more slowly than the power, so that a long chain doesn't drown a short
// one.
fn gain_for(watts: Int) -> F64 { reference_gain * (F64(watts) / reference_watts).pow(0.7) }

// A chain is heard from where it stands.
fn pan_of(farm: Farm, flower: Flower) -> F64 {
  panels = farm.chain(flower)
  middle = F64(panels.sum(panel => Int(panel.plot.center().x))) / F64(panels.size)
  2.0 * middle / F64(field.width) - 1.0
}

test "less power always has less gain" {
  for watts in 0..farm.longest_chain * circuit.full_sun {
    expect gain_for(watts) < gain_for(watts + 1)
  }
}
