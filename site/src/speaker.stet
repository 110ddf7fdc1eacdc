// The way out for all sound. It's a port, so that a test can listen.
import browser
import ./score { Note }
import ./sound { Sound }
import ./voices
import ./wave { Wave }

pub port Speaker {
  // A browser allows sound only if this is called during a click or a key press.
  wake()

  // Synthesizes notes ahead of time, since on a slow phone that would make them late.
  prepare(notes: [Note])

  // `due` is when the step fell, in seconds on the page's clock.
  play(notes: [Note], due: F64)
  say(words: Str)

  // Stops whatever is being said.
  hush()
}

// Notes are played this many seconds after their step, so that a late timer doesn't upset the beat.
const slack = 0.05

type Mixer {
  context: AudioContext,
  input: AudioNode,
  rendered: Map<Note, AudioBuffer> = Map(),
  // Whether it has been given a note since it was last woken.
  has_played: Bool = false,
  // What to add to the page's clock to get the time to play at.
  offset: F64 = 0.0,
}

// The sounds share a little of the hall's echo, and a limiter for when they all land at once.
fn Mixer.new() -> Mixer {
  context = AudioContext()
  input = GainNode(context)
  limiter = DynamicsCompressorNode(context, threshold: -6, knee: 4, ratio: 12, attack: 0.002)
  tail = wave.hiss(1.3).filtered(:low, 0.7, _ => 2200.0).struck()
  echo = ConvolverNode(context, buffer: buffer_of(tail, context.sample_rate))
  input.connect(limiter).connect(context.destination)
  input.connect(echo).connect(GainNode(context, gain: 0.25)).connect(limiter)
  Mixer { context, input }
}

fn buffer_of(source: Wave, sample_rate: F64) -> AudioBuffer {
  buffer = AudioBuffer(length: source.samples.size, sample_rate: sample_rate)
  buffer.copy_to_channel(source.samples.map(sample => F32(sample)), 0)
  buffer
}

table pan_of(sound: Sound) -> F64 {
  :keys or :tap => 0.4
  :dog or :cat  => -0.3
  :clock        => -0.5
  :pipes        => 0.2
  else          => 0.0
}

fn Mixer.buffer_for(edit self, note: Note) -> AudioBuffer {
  buffer = @rendered.get(note) else buffer_of(voices.render(note), wave.sample_rate)
  @rendered[note] = buffer
  buffer
}

fn Mixer.play(edit self, note: Note, due: F64) {
  buffer = @buffer_for(note)
  source = AudioBufferSourceNode(@context, buffer: buffer)
  source.connect(StereoPannerNode(@context, pan: pan_of(note.sound))).connect(@input)
  source.start(due + @offset)
  @has_played = true
}

// The two clocks drift apart, and the sound's stops altogether while it's suspended.
fn Mixer.keep_time(edit self, due: F64) {
  now = @context.current_time
  if not (now < due + @offset < now + 2.0 * slack) { @offset = now + slack - due }
}

var mixer: Mixer? = none

fn wake_mixer() {
  if not resume.running and edit @mixer is some(mixer) { mixer.has_played = false }
  resume()
}

action resume() {
  overlap if running

  // Some browsers only begin to load their voices when they're first asked for them.
  if window.supports("speechSynthesis") { _ = window.speech_synthesis.get_voices() }
  if @mixer is none and window.supports("AudioContext") { @mixer = Mixer() }
  context = @mixer?.context else return
  await context.resume()
}

fn prepare_notes(notes: [Note]) {
  if edit @mixer is some(mixer) {
    for note in notes { _ = mixer.buffer_for(note) }
  }
}

fn play_notes(notes: [Note], due: F64) {
  if edit @mixer is some(mixer) {
    // The first notes wait for the sound to start. Later ones would pile up, and all play at once.
    if mixer.context.state != :running and mixer.has_played { return }
    mixer.keep_time(due)
    for note in notes { mixer.play(note, due) }
  }
}

// Only a voice on this device will do, since any other would send the words to a server.
fn speak(words: Str) {
  if not window.supports("speechSynthesis") { return }
  english = window.speech_synthesis.get_voices()
    .filter(voice => { voice.local_service and voice.lang.starts_with("en") })

  speech = SpeechSynthesisUtterance(words)
  speech.voice =
    english.first_where(voice => voice.lang == "en-GB") else (english.first() else return)
  speech.rate = 0.9
  speech.volume = 0.6
  window.speech_synthesis.speak(speech)
}

pub data BrowserSpeaker {}

pub BrowserSpeaker is Speaker {
  fn wake(self) { wake_mixer() }
  fn prepare(self, notes: [Note]) { prepare_notes(notes) }
  fn play(self, notes: [Note], due: F64) { play_notes(notes, due) }
  fn say(self, words: Str) { speak(words) }
  fn hush(self) {
    if window.supports("speechSynthesis") { window.speech_synthesis.cancel() }
  }
}
