// Plays sounds through Web Audio. It's behind a port, so that tests can listen in.
import browser
import ../rules/choir { Sound }
import ../rules/pitch
import ./clocks { Clocks }
import ./timbre

pub port Speaker {
  // A browser allows sound only after a click or a key press, so this has to be called from one.
  wake()

  // Takes a reading of the device's clock, and gives how many milliseconds a sound takes to reach
  // the ear, or none while the device isn't ready. Sounds are timed by these readings, so take one
  // on every frame while any are being scheduled.
  measure_latency() -> F64?

  // Has the sound reach the ear at `time`, in milliseconds on the clock that frames and events use.
  schedule(sound: Sound, time: F64)

  play_now(sound: Sound)

  // Silences all that has been scheduled.
  hush()
}

data Voice { samples: AudioBuffer, speed: F64 = 1.0, level: F64, pan: F64 = 0.0 }

// Scheduled sounds pass through `choir`, and then everything goes into `room`.
data Mixer {
  context: AudioContext,
  room: GainNode,
  choir: GainNode,
  bell: AudioBuffer,
  hum: AudioBuffer,
  tap: AudioBuffer,
  clocks: Clocks = Clocks(),
}

// This is none until the first press, and in a browser that has no sound.
var mixer: Mixer? = none

pub data WebSpeaker {}

pub WebSpeaker is Speaker {
  fn wake(self) {
    if speaker.mixer is none and window.supports("AudioContext") { speaker.mixer = Mixer() }
    if speaker.mixer is some(mixer) and mixer.context.state != :running { resume(mixer.context) }
  }

  fn measure_latency(self) -> F64? {
    // In a browser that has no sound there's nothing to wait for, and the choir can be watched.
    edit device = speaker.mixer else return 0.0
    if not device.is_playing() {
      // Its clock is standing still, so the readings so far will be of no use when it starts again.
      device.clocks = Clocks()
      return none
    }

    device.read_clocks()
    if device.clocks.are_ready(device.buffer()) { F64(device.latency()) } else { none }
  }

  fn schedule(self, sound: Sound, time: F64) {
    if edit speaker.mixer is some(mixer) {
      when = mixer.clocks.audio_time(time, mixer.latency())
      mixer.start(sound, mixer.choir, when / 1000.0)
    }
  }

  fn play_now(self, sound: Sound) {
    if speaker.mixer is some(mixer) { mixer.start(sound, mixer.room, 0.0) }
  }

  fn hush(self) {
    if edit speaker.mixer is some(mixer) {
      mixer.choir.gain.set_target_at_time(0.0, mixer.context.current_time, 0.03)
      mixer.choir = GainNode(mixer.context)
      mixer.choir.connect(mixer.room)
    }
  }
}

action resume(context: AudioContext) {
  overlap if running

  // If the browser refuses, the next press asks again.
  await context.resume() catch _ {}
}

fn Mixer.new() -> Mixer {
  context = AudioContext(latency_hint: :interactive)
  room = build_room(context)
  choir = GainNode(context)
  choir.connect(room)
  Mixer {
    context,
    room,
    choir,
    bell: samples_of([timbre.bell()], timbre.sample_rate),
    hum: samples_of([timbre.hum()], timbre.sample_rate),
    tap: samples_of([timbre.tap()], timbre.sample_rate),
  }
}

// The room adds an echo, and keeps a chord or a flurry of presses from clipping.
fn build_room(context: AudioContext) -> GainNode {
  rate = context.sample_rate
  echo =
    ConvolverNode(context, buffer: samples_of([timbre.echo(rate, 1), timbre.echo(rate, 2)], rate))
  limiter = DynamicsCompressorNode(context, threshold: -6, knee: 4, ratio: 16, attack: 0.001)
  room = GainNode(context)
  room.connect(limiter)
  room.connect(echo).connect(GainNode(context, gain: 0.3)).connect(limiter)
  limiter.connect(context.destination)
  room
}

// Web Audio's name for a sound's samples is AudioBuffer. Here, a buffer is always the device's.
fn samples_of(channels: [List<F32>], rate: F64) -> AudioBuffer {
  samples =
    AudioBuffer(length: channels[0].size, number_of_channels: channels.size, sample_rate: rate)
  for at, channel in channels { samples.copy_to_channel(Float32Array(channel), at) }
  samples
}

// Chromium says that a context is running before its device has started.
fn Mixer.is_playing(self) -> Bool { @context.state == :running and @context.current_time != 0.0 }

// The device's buffer, which is how many milliseconds of sound it renders at a time.
fn Mixer.buffer(self) -> Int {
  if @context.supports("baseLatency") { milliseconds(@context.base_latency) } else { 0 }
}

// How many milliseconds a sound takes to get through that buffer, and from the device to the ear.
fn Mixer.latency(self) -> Int {
  output = if @context.supports("outputLatency") { @context.output_latency } else { 0.0 }
  @buffer() + milliseconds(output)
}

fn Mixer.read_clocks(edit self) {
  audio = milliseconds(@context.current_time)
  @clocks.read(milliseconds(window.performance.now() / 1000.0), audio)
}

fn milliseconds(seconds: F64) -> Int {
  (1000.0 * seconds).round().to_int() else panic("a clock's time is finite")
}

fn Mixer.voice(self, sound: Sound) -> Voice {
  match sound {
    // Each bell is heard from where its ringer stands.
    :bell(note) => Voice {
      samples: @bell,
      speed: pitch.hertz(note) / timbre.bell_hertz,
      level: 0.55,
      pan: F64(note) / F64(pitch.bell_count - 1) - 0.5,
    }
    :hum(step) => Voice { samples: @hum, speed: pitch.hertz(step) / timbre.hum_hertz, level: 0.11 }
    :tap(is_loud) => Voice { samples: @tap, level: if is_loud { 0.6 } else { 0.12 } }
  }
}

fn Mixer.start(self, sound: Sound, into: GainNode, when: F64) {
  voice = @voice(sound)
  source = AudioBufferSourceNode(@context, buffer: voice.samples, playback_rate: voice.speed)
  source
    .connect(GainNode(@context, gain: voice.level))
    .connect(StereoPannerNode(@context, pan: voice.pan))
    .connect(into)
  source.start(max(when, 0.0))
}
