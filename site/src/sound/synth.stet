// The sounds themselves, made from oscillators and noise.
import browser
import random

// Every sound goes into `input`, and is heard both directly and as an echo.
pub type Room { pub readonly context: AudioContext, input: GainNode, volume: GainNode }

pub fn Room.new() -> Room {
  context = AudioContext()
  (input, volume) = (GainNode(context), GainNode(context))

  // This keeps twelve glasses at once from clipping.
  limiter = DynamicsCompressorNode(context, threshold: -12, knee: 10, ratio: 16)
  echo = ConvolverNode(context, buffer: dying_noise(context))
  input.connect(limiter)
  input.connect(echo).connect(GainNode(context, gain: 0.35)).connect(limiter)
  limiter.connect(volume).connect(context.destination)
  Room { context, input, volume }
}

fn dying_noise(context: AudioContext) -> AudioBuffer {
  length = (context.sample_rate * 1.8).to_int_clamped(1, 1_000_000)
  buffer = AudioBuffer(length: length, number_of_channels: 2, sample_rate: context.sample_rate)
  var noise = random.new(1)
  for channel in 0..2 {
    var samples = List<F32>()
    for i in 0..length {
      samples.push(F32((noise.float() - 0.5) * (-7.0 * F64(i) / F64(length)).exp()))
    }

    buffer.copy_to_channel(samples, channel)
  }

  buffer
}

pub fn Room.set_volume(self, volume: F64) {
  @volume.gain.set_target_at_time(volume, @context.current_time, 0.02)
}

// The sound of one glass being struck.
pub type Chime { output: GainNode }

pub fn Chime.new(room: Room) -> Chime {
  output = GainNode(room.context)
  output.connect(room.input)
  Chime { output }
}

// A struck glass rings in several modes that aren't harmonics, and the higher ones die first.
pub fn Chime.strike(self, hertz: F64) {
  _ = ping(@output, hertz, 0.14, 1.6)
  _ = ping(@output, hertz * 2.61, 0.06, 0.5)
  _ = ping(@output, hertz * 4.83, 0.03, 0.15)
}

// It can't be heard again after this.
pub fn Chime.hush(self) { cut_short(@output) }

// A drop's sound is that of its bubble, which rises in pitch. So does the air in a filling glass.
pub fn Room.drip(self, fullness: F64) {
  hertz = (1.0 + fullness) * F64(420 + Random.below(600))
  bubble = ping(@input, hertz, 0.05, 0.09)
  bubble.frequency.set_value_at_time(hertz, @context.current_time)
  bubble.frequency.exponential_ramp_to_value_at_time(hertz * 1.9, @context.current_time + 0.09)
}

fn ping(output: GainNode, hertz: F64, loudness: F64, seconds: F64) -> OscillatorNode {
  now = output.context.current_time
  sine = OscillatorNode(output.context, frequency: hertz)
  envelope = GainNode(output.context, gain: 0)
  envelope.gain.set_value_at_time(0, now)
  envelope.gain.linear_ramp_to_value_at_time(loudness, now + 0.004)
  envelope.gain.exponential_ramp_to_value_at_time(0.0001, now + seconds)
  sine.connect(envelope).connect(output)
  sine.start(now)
  sine.stop(now + seconds)
  sine
}

// The sound of one glass being rubbed. `pitch` drives all of its oscillators.
pub type Singer {
  pitch: ConstantSourceNode,
  tone: GainNode,
  squeak: GainNode,
  panner: StereoPannerNode,
}

// `pan` goes from -1 at the left to 1 at the right.
pub fn Singer.new(room: Room, hertz: F64, pan: F64) -> Singer {
  context = room.context
  singer = Singer {
    pitch: ConstantSourceNode(context, offset: hertz),
    tone: GainNode(context, gain: 0),
    squeak: GainNode(context, gain: 0),
    panner: StereoPannerNode(context, pan: pan),
  }

  singer.panner.connect(room.input)
  singer.tone.connect(singer.panner)
  singer.squeak.connect(singer.panner)
  singer.pitch.start()
  singer.add_tone()
  singer.add_squeak()
  singer
}

// The tone is almost a pure sine. It throbs, because the glass's vibration turns with the finger.
fn Singer.add_tone(self) {
  throb = GainNode(@tone.context, gain: 0.86)
  waver(throb.context, throb.gain, :sine, 4.4, 0.14)
  for (ratio, loudness) in [(1.0, 1.0), (2.0, 0.05), (3.0, 0.015)] {
    @partial(ratio, :sine).connect(GainNode(throb.context, gain: loudness)).connect(throb)
  }

  throb.connect(@tone)
}

// Dry skin sticks and slips, so the squeak stutters and its pitch jumps about.
fn Singer.add_squeak(self) {
  context = @squeak.context
  rasp = @partial(2.61, :sawtooth)
  waver(context, rasp.detune, :sawtooth, 5.3, 170.0)
  waver(context, rasp.detune, :triangle, 47.0, 45.0)
  stutter = GainNode(context, gain: 0.5)
  waver(context, stutter.gain, :triangle, 5.3, 0.35)
  waver(context, stutter.gain, :sine, 1.9, 0.25)
  rasp.connect(BiquadFilterNode(context, frequency: 4200)).connect(stutter).connect(@squeak)
}

// An oscillator that stays at a multiple of the glass's pitch.
fn Singer.partial(self, ratio: F64, wave: OscillatorType) -> OscillatorNode {
  oscillator = OscillatorNode(@pitch.context, frequency: 0, type: wave)
  @pitch.connect(GainNode(@pitch.context, gain: ratio)).connect(oscillator.frequency)
  oscillator.start()
  oscillator
}

fn waver(
  context: BaseAudioContext,
  value: AudioParam,
  wave: OscillatorType,
  hertz: F64,
  depth: F64,
) {
  oscillator = OscillatorNode(context, frequency: hertz, type: wave)
  oscillator.connect(GainNode(context, gain: depth)).connect(value)
  oscillator.start()
}

pub fn Singer.sing(self, pan: F64, hertz: F64, tone: F64, squeak: F64) {
  @panner.pan.set_target_at_time(pan, @pitch.context.current_time, 0.03)
  @pitch.offset.set_target_at_time(hertz, @pitch.context.current_time, 0.015)
  sustain(@tone, 0.24 * tone)
  sustain(@squeak, 0.11 * squeak)
}

pub fn Singer.hush(self) {
  cut_short(@tone)
  cut_short(@squeak)
}

// This is just slow enough not to click.
fn cut_short(node: GainNode) {
  now = node.context.current_time
  node.gain.cancel_scheduled_values(now)
  node.gain.set_target_at_time(0, now, 0.015)
}

// The fade is canceled by the next frame. If none comes, as in a hidden tab, the glass falls
// silent.
fn sustain(node: GainNode, loudness: F64) {
  now = node.context.current_time
  node.gain.cancel_scheduled_values(now)
  node.gain.set_target_at_time(loudness, now, 0.03)
  node.gain.set_target_at_time(0, now + 0.3, 0.3)
}
