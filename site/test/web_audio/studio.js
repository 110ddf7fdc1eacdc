// This runs before the page does. The page keeps the browser's own Web Audio nodes, but they play
// into a recording, and its clock moves only when a check waits. So a slow machine hears the same.

const sampleRate = 32000
const studio = { ms: 0, wakingMs: 20, context: null, sources: [], voices: [], speech: [] }

const realTimeout = setTimeout.bind(window)
const timers = new Map()
let lastTimer = 0

performance.now = () => studio.ms
window.clearTimeout = id => timers.delete(id)
window.setTimeout = (run, delay = 0) => {
  timers.set(++lastTimer, { due: studio.ms + delay, run })
  return lastTimer
}

async function wait(ms) {
  const end = studio.ms + ms
  for (;;) {
    await new Promise(resume => realTimeout(resume))
    const [id, next] = [...timers].sort(([, a], [, b]) => a.due - b.due)[0] ?? []
    if (!next || next.due > end) break
    timers.delete(id)
    studio.ms = next.due
    next.run()
  }
  studio.ms = end
}

catchUp = () => wait(0)

// As on a phone, it's silent until a moment after it's resumed, and its clock isn't the page's.
window.AudioContext = class extends OfflineAudioContext {
  state = "suspended"
  madeAt = studio.ms

  constructor() {
    super(2, 20 * sampleRate, sampleRate)
    studio.context = this
  }

  get currentTime() { return (studio.ms - this.madeAt) / 1000 }

  async resume() {
    await new Promise(resume => setTimeout(resume, studio.wakingMs))
    this.state = "running"
  }
}

const realStart = AudioBufferSourceNode.prototype.start
AudioBufferSourceNode.prototype.start = function (time, ...rest) {
  studio.sources.push({ buffer: this.buffer, time, delay: time - this.context.currentTime })
  realStart.call(this, time, ...rest)
}

window.SpeechSynthesisUtterance = class { constructor(text) { this.text = text } }
speechSynthesis.getVoices = () => studio.voices
speechSynthesis.speak = speech => studio.speech.push(`${speech.voice?.name}: ${speech.text}`)
speechSynthesis.cancel = () => studio.speech.push("hushed")

// All that would have come out of the left and the right loudspeaker.
async function recording() {
  const stereo = await studio.context.startRendering()
  return [stereo.getChannelData(0), stereo.getChannelData(1)]
}

// Each filter is two of the standard's poles. Web Audio takes their Q in decibels.
async function aWeighted(buffer) {
  const context = new OfflineAudioContext(1, buffer.length, buffer.sampleRate)
  const source = new AudioBufferSourceNode(context, { buffer })
  const filter = (type, one, other) => {
    const frequency = Math.sqrt(one * other), Q = 20 * Math.log10(frequency / (one + other))
    return new BiquadFilterNode(context, { type, frequency, Q })
  }
  source
    .connect(filter("highpass", 20.6, 20.6))
    .connect(filter("highpass", 107.7, 737.9))
    .connect(filter("lowpass", 12194, 12194))
    .connect(new GainNode(context, { gain: 1.25 }))
    .connect(context.destination)
  realStart.call(source)
  return (await context.startRendering()).getChannelData(0)
}

// The root mean square of the loudest 125 ms, A-weighted.
async function volumeOf(buffer) {
  const samples = await aWeighted(buffer), span = buffer.sampleRate / 8
  let energy = 0, most = 0
  samples.forEach((sample, index) => {
    energy += sample ** 2 - (samples[index - span] ?? 0) ** 2
    most = Math.max(most, energy)
  })
  return Math.sqrt(most / span)
}

// How much of a source is in the recording: about 1 if it came through, and about 0 if it didn't.
function shareIn(recorded, { buffer, time }) {
  const limiterDelay = 0.006
  const start = Math.round((time + limiterDelay) * sampleRate)
  let common = 0, own = 0
  buffer.getChannelData(0).forEach((sample, index) => {
    common += sample * recorded[start + index]
    own += sample * sample
  })
  return common / own
}
