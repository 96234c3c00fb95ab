// Where things go on the strip chart. Across, its unit is a step of the forecast.
import ./farm { Flower }
import ./forecast { Forecast, Ribbon }
import ./pitch { Note }
import ./tone

pub const pitch_height = 100.0
pub const power_height = 20.0

// A ribbon is one unit thick for this many watts.
const watts_per_unit = 100.0

// The range of pitches, in semitones above C2.
pub data Scale { low: F64, high: F64 }

// The range fits what's coming, and always has C3 and C4. It goes by half octaves, so that it
// seldom has to move.
pub fn Scale.new(prediction: Forecast) -> Scale {
  var low = 12, high = 24
  for tones in prediction.steps {
    for tone in tones {
      if tone.is_silent() { continue }
      low = min(low, tone.note().semitones)
      high = max(high, tone.note().semitones)
    }
  }

  var scale = Scale { low: F64(low.floor_div(6) * 6 - 2), high: F64(high.ceil_div(6) * 6 + 2) }
  scale.make_room_for(Flower.all.flat_map(flower => prediction.ribbons(flower)))
  scale
}

// This comes to an end, since all the ribbons of a full field are only half as thick as the chart.
fn Scale.make_room_for(edit self, ribbons: [Ribbon]) {
  stacks = ribbons.map(ribbon => (pitch.semitones(ribbon.hertz), reach_of(ribbon)))
  loop {
    if stacks.any(((middle, reach)) => @y(middle) < reach) {
      @high += 6.0
    } else if stacks.any(((middle, reach)) => @y(middle) + reach > pitch_height) {
      @low -= 6.0
    } else {
      return
    }
  }
}

// How far the stack that a ribbon is in goes above and below its pitch, at its thickest.
fn reach_of(ribbon: Ribbon) -> F64 {
  var watts = 0
  for share in ribbon.shares { watts = max(watts, share.before + share.own + share.after) }
  F64(watts) / watts_per_unit / 2.0
}

pub fn Scale.y(self, semitones: F64) -> F64 {
  (pitch_height * (@high - semitones) / (@high - @low)).round_to(2)
}

// Each C that's in range.
pub fn Scale.landmarks(self) -> List<Note> {
  List
    .filled_by(6, octave => Note { semitones: octave * 12 })
    .filter(note => @low + 1.0 < F64(note.semitones) < @high - 1.0)
}

// The corners of a ribbon, along its top and back along its bottom. Ribbons on one note are
// stacked, with the middle of the stack at their pitch.
pub fn Scale.outline(self, ribbon: Ribbon, start: Int) -> Text {
  middle = @y(pitch.semitones(ribbon.hertz))
  first = (ribbon.from - start) / forecast.step_milliseconds
  var top = List<Text>(), bottom = List<Text>()
  for (step, share) in corners(ribbon.shares) {
    above = F64(share.after + share.own - share.before) / watts_per_unit / 2.0
    below = F64(share.before + share.own - share.after) / watts_per_unit / 2.0
    top.push("{first + step},{(middle - above).round_to(2)}")
    bottom.push("{first + step},{(middle + below).round_to(2)}")
  }

  (top + bottom.reversed()).join(" ")
}

// A path with an upright line wherever one of a chain's ribbons steps straight to the next.
pub fn Scale.risers(self, ribbons: [Ribbon], start: Int) -> Text {
  var path = ""
  for i in 1..ribbons.size {
    (before, after) = (ribbons[i - 1], ribbons[i])
    if before.to() != after.from { continue }
    x = (after.from - start) / forecast.step_milliseconds
    path.add("M{x} {@y(pitch.semitones(before.hertz))}V{@y(pitch.semitones(after.hertz))}")
  }

  path
}

// The corners of the area under the total power, where the top is full sun.
pub fn power_outline(prediction: Forecast) -> Text {
  most = tone.watts_in_full_sun(prediction.steps.first() else return "")
  if most == 0 { return "" }
  top = corners(prediction.steps.map(tones => tone.total_watts(tones))).map(((step, watts)) => {
    "{step},{(power_height * F64(most - watts) / F64(most)).round_to(2)}"
  })

  "0,{power_height} {top.join(" ")} {prediction.steps.size},{power_height}"
}

// The points at which a line through these values bends. The last value lasts for one more step.
fn corners<T: Equal + Copy>(values: [T]) -> List<(Int, T)> {
  var points = List<(Int, T)>()
  for i, value in values {
    if i == 0 or values[i - 1] != value or (values.get(i + 1) else value) != value {
      points.push((i, value))
    }
  }

  if values.last() is some(last) { points.push((values.size, last)) }
  points
}

expect corners([5, 5, 5, 2, 2, 2]) == [(0, 5), (2, 5), (3, 2), (6, 2)]
