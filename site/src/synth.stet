// Makes the sound, with the browser's Web Audio.
import browser
import random
import ./farm { Flower }
import ./voice { Voice }

// These are time constants, in seconds. A release is short, so that a hole is heard as one.
const attack = 0.14
const follow = 0.08
const release = 0.16

const reverb_seconds = 3.5

// The strength of each partial in a hum. The first number is for a constant offset.
const partials: List<F64> = [0.0, 1.0, 0.46, 0.24, 0.15, 0.07, 0.05, 0.02, 0.018, 0.01, 0.008]

// One pitch that's sounding. A step to another overtone starts a new one, and the two cross-fade.
type Hum {
  voice: Voice,
  oscillators: List<OscillatorNode>,
  filter: BiquadFilterNode,
  level: GainNode,
  panner: StereoPannerNode,
}

pub type Synth {
  pub readonly context: AudioContext,
  wave: PeriodicWave,
  mix: GainNode,
  output: GainNode,
  hums: List<Hum> = [],
}

pub fn Synth.new() -> Synth {
  context = AudioContext(latency_hint: :playback)
  mix = GainNode(context)
  output = GainNode(context, gain: 0.0)

  // Short chains are both low and weak, so the bass gets some help.
  warmth = BiquadFilterNode(context, type: :lowshelf, frequency: 220.0, gain: 6.0)
  reverb = ConvolverNode(context, buffer: echoes(context))
  limiter = DynamicsCompressorNode(context, threshold: -6.0, knee: 3.0, ratio: 20.0)
  mix.connect(warmth).connect(limiter)
  warmth.connect(reverb).connect(GainNode(context, gain: 0.7)).connect(limiter)
  limiter.connect(output).connect(context.destination)
  Synth { context, wave: PeriodicWave(context, imag: partials), mix, output }
}

// Noise that dies away is what a large room does to a click.
fn echoes(context: AudioContext) -> AudioBuffer {
  length = (reverb_seconds * context.sample_rate).to_int_clamped(1, 1_000_000)
  buffer = context.create_buffer(2, length, context.sample_rate)
  var noise = random.new(1)
  for channel in 0..2 {
    var samples = List<F32>()
    for i in 0..length {
      samples.push(F32((2.0 * noise.float() - 1.0) * (-7.0 * F64(i) / F64(length)).exp()))
    }

    buffer.copy_to_channel(samples, channel)
  }

  buffer
}

pub fn Synth.set_volume(self, gain: F64) {
  @output.gain.set_target_at_time(gain, @context.current_time, follow)
}

// Waits by playing a silence, and so by the audio's clock.
pub fn wait_by(context: AudioContext, time: Duration) {
  silence = ConstantSourceNode(context, offset: 0.0)
  silence.connect(context.destination)
  silence.start()
  silence.stop(context.current_time + F64(time.ms()) / 1000.0)
  _ = await silence.next_ended()
}

// Sounds these voices, and no others, until the next call.
pub fn Synth.play(edit self, voices: [Voice]) {
  now = @context.current_time
  for hum in @hums {
    if not voices.any(voice => hum.sings(voice)) { hum.end(now) }
  }

  @hums.retain(hum => voices.any(voice => hum.sings(voice)))
  for voice in voices {
    if @hums.find_where(hum => hum.sings(voice)) is some(position) {
      @hums[position].follow_voice(voice, now)
    } else {
      @hums.push(@begin(voice, now))
    }
  }
}

fn Synth.begin(self, voice: Voice, now: F64) -> Hum {
  filter = BiquadFilterNode(@context, type: :lowpass, frequency: cutoff(voice), q: -3.0)
  level = GainNode(@context, gain: 0.0)
  panner = StereoPannerNode(@context, pan: voice.pan)
  filter.connect(level).connect(panner).connect(@mix)

  // A weaker twin, slightly sharp, makes the hum swell and shimmer.
  main =
    OscillatorNode(@context, frequency: voice.hertz + offset(voice.flower), periodic_wave: @wave)
  twin = OscillatorNode(@context, frequency: voice.hertz + beat(voice.flower), periodic_wave: @wave)
  main.connect(filter)
  twin.connect(GainNode(@context, gain: 0.22)).connect(filter)
  main.start(now)
  twin.start(now)
  level.gain.set_target_at_time(voice.gain, now, attack)
  Hum { voice, oscillators: [main, twin], filter, level, panner }
}

// Two chains on exactly one pitch could stay out of phase and cancel, so each is this many hertz
// off.
fn offset(flower: Flower) -> F64 { 0.11 * (F64(Int(flower)) - 3.5) }

fn beat(flower: Flower) -> F64 { offset(flower) + 0.23 + 0.07 * F64(Int(flower)) }

// Shade muffles a hum, as well as making it quieter.
fn cutoff(voice: Voice) -> F64 { 1.5 * voice.hertz + 1500.0 * voice.brightness.powi(2) }

fn Hum.sings(self, voice: Voice) -> Bool {
  @voice.flower == voice.flower and @voice.hertz == voice.hertz
}

fn Hum.follow_voice(edit self, voice: Voice, now: F64) {
  if voice == @voice { return }
  @voice = voice
  @level.gain.set_target_at_time(voice.gain, now, follow)
  @filter.frequency.set_target_at_time(cutoff(voice), now, follow)
  @panner.pan.set_target_at_time(voice.pan, now, follow)
}

fn Hum.end(self, now: F64) {
  @level.gain.set_target_at_time(0.0, now, release)
  for oscillator in @oscillators { oscillator.stop(now + 10.0 * release) }
}
