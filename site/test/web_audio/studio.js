// This runs before the page does. The page keeps the browser's own Web Audio nodes, but they play
// into a recording, and its clock moves only when a check waits. So a slow machine hears the same.

const sampleRate = 32000
const studio = { ms: 0, wakingMs: 20, context: null, sources: [], voices: [], speech: [] }

const realTimeout = setTimeout.bind(window)
const timers = new Map()
let lastTimer = 0

performance.now = () => studio.ms
window.clearTimeout = id => timers.delete(id)
window.setTimeout = (run, delay = 0) => {
  timers.set(++lastTimer, { due: studio.ms + delay, run })
  return lastTimer
}

async function wait(ms) {
  const end = studio.ms + ms
  for (;;) {
    await new Promise(resume => realTimeout(resume))
    const [id, next] = [...timers].sort(([, a], [, b]) => a.due - b.due)[0] ?? []
    if (!next || next.due > end) break
    timers.delete(id)
    studio.ms = next.due
    next.run()
  }
  studio.ms = end
}

// As on a phone, it's silent until a moment after it's resumed, and its clock isn't the page's.
window.AudioContext = class extends OfflineAudioContext {
  state = "suspended"
  madeAt = studio.ms

  constructor() {
    super(2, 20 * sampleRate, sampleRate)
    studio.context = this
  }

  get currentTime() { return (studio.ms - this.madeAt) / 1000 }

  async resume() {
    await new Promise(resume => setTimeout(resume, studio.wakingMs))
    this.state = "running"
  }
}

const realStart = AudioBufferSourceNode.prototype.start
AudioBufferSourceNode.prototype.start = function (time, ...rest) {
  studio.sources.push({ buffer: this.buffer, time, delay: time - this.context.currentTime })
  realStart.call(this, time, ...rest)
}

window.SpeechSynthesisUtterance = class { constructor(text) { this.text = text } }
speechSynthesis.getVoices = () => studio.voices
speechSynthesis.speak = speech => studio.speech.push(`${speech.voice?.name}: ${speech.text}`)
speechSynthesis.cancel = () => studio.speech.push("hushed")

// All that would have come out of the left and the right loudspeaker.
async function recording() {
  const stereo = await studio.context.startRendering()
  return [stereo.getChannelData(0), stereo.getChannelData(1)]
}

async function highPass(buffer, frequency) {
  const context = new OfflineAudioContext(1, buffer.length, buffer.sampleRate)
  const source = new AudioBufferSourceNode(context, { buffer })
  const filter = new BiquadFilterNode(context, { type: "highpass", frequency, Q: -6 })
  source.connect(filter).connect(context.destination)
  realStart.call(source)
  return (await context.startRendering()).getChannelData(0)
}

// The root mean square of the loudest 50 ms, leaving out what's below this frequency.
async function levelAbove(buffer, frequency) {
  const samples = await highPass(buffer, frequency), span = buffer.sampleRate / 20
  let energy = 0, most = 0
  samples.forEach((sample, index) => {
    energy += sample ** 2 - (samples[index - span] ?? 0) ** 2
    most = Math.max(most, energy)
  })
  return Math.sqrt(most / span)
}

// How much of a source is in the recording: about 1 if it came through, and about 0 if it didn't.
function shareIn(recorded, { buffer, time }) {
  const limiterDelay = 0.006
  const start = Math.round((time + limiterDelay) * sampleRate)
  let common = 0, own = 0
  buffer.getChannelData(0).forEach((sample, index) => {
    common += sample * recorded[start + index]
    own += sample * sample
  })
  return common / own
}
