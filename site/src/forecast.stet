// What the garden will play, if nobody touches it.
import ./chord { Chord }
import ./farm { Flower }
import ./garden { Garden }
import ./wind { Drift }
import ./tone { Tone }

pub const step_milliseconds = 250

pub type StepCount = Int where 0 <= it <= 1000

// `steps` has the tones at each step, beginning at the clock time `start`.
pub data Forecast { start: Int, steps: List<List<Tone>> }

// `drift` is where the sky is at `start`.
pub fn Forecast.new(garden: Garden, drift: Drift, start: Int, count: StepCount) -> Forecast {
  claim result.start == start and result.steps.size == count
  claim every step in 0..count {
    result.steps[step] == garden.tones(drift.after(garden.wind, step * step_milliseconds))
  }

  var steps = List<List<Tone>>()
  for step in 0..count {
    steps.push(garden.tones(drift.after(garden.wind, step * step_milliseconds)))
  }

  Forecast { start, steps }
}

fn Forecast.time_of(self, step: Int) -> Int { @start + step * step_milliseconds }

// A stretch of time with one chord. It ends just before `to`.
pub data Passage { key from: Int, to: Int, chord: Chord }

pub fn Forecast.passages(self) -> List<Passage> {
  // They run from the first step to the last with no gap or overlap, and each has a new chord.
  claim if @steps.is_empty() {
    result.is_empty()
  } else {
    not result.is_empty()
      and result[0].from == @start
      and result[result.size - 1].to == @time_of(@steps.size)
  }

  claim every passage in result { passage.from < passage.to }
  claim every i in 1..result.size {
    result[i].from == result[i - 1].to and result[i].chord != result[i - 1].chord
  }

  claim every passage in result {
    every step, tones in @steps {
      if passage.from <= @start + step * step_milliseconds < passage.to {
        passage.chord == tone.chord_of(tones)
      }
    }
  }

  var passages = List<Passage>()
  for step, tones in @steps {
    chord = tone.chord_of(tones)
    to = @time_of(step + 1)
    if passages.last()?.chord == chord {
      passages[passages.size - 1].to = to
    } else {
      passages.push(Passage { from: @time_of(step), to, chord })
    }
  }

  passages
}

// Joins neighbors that are different voicings of one chord, and keeps the first voicing.
pub fn joined_by_name(passages: [Passage]) -> List<Passage> {
  var joined = List<Passage>()
  for passage in passages {
    if joined.last()?.chord.name() == passage.chord.name() {
      joined[joined.size - 1].to = passage.to
    } else {
      joined.push(passage)
    }
  }

  joined
}

// A stretch of time in which a chain sounds one overtone. It has a share for each step.
pub data Ribbon { from: Int, hertz: F64, overtone: Int, shares: List<Share> }

// Chains that play one note add up. This is one chain's part of that, and the others' parts on
// either side of it, in watts.
pub data Share { before: Int, own: Int, after: Int }

pub fn Ribbon.to(self) -> Int { @from + @shares.size * step_milliseconds }

// A chain's ribbon breaks where its overtone changes, and it has none while it's silent.
pub fn Forecast.ribbons(self, flower: Flower) -> List<Ribbon> {
  var ribbons = List<Ribbon>()
  for step, tones in @steps {
    position = tones.find_where(it => it.flower == flower and not it.is_silent()) else continue
    tone = tones[position]
    from = @time_of(step)
    share = share_of(tones, position)
    if ribbons.last() is some(last) and last.to() == from and last.overtone == tone.overtone() {
      ribbons[ribbons.size - 1].shares.push(share)
    } else {
      ribbons.push(Ribbon { from, hertz: tone.hertz(), overtone: tone.overtone(), shares: [share] })
    }
  }

  ribbons
}

fn share_of(tones: [Tone], position: Size) -> Share {
  note = tones[position].note()
  watts = tones.map(tone => if tone.note() == note { tone.watts() } else { 0 })
  Share {
    before: watts[..position].sum(),
    own: watts[position],
    after: watts[position + 1..].sum(),
  }
}
