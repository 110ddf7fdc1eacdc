// Each check gets a fresh page, in the studio of studio.js.

const steps = 48

// At the Cousins', a step takes 270 ms on average, and they're long and short by turns.
const stepMs = step => (step % 2 === 0 ? 324 : 216)

// This reaches Bed. It has five lines, a door, and up to four sounds on a step.
const alibi = "cousins/zogozog-xoxo-ooxxo-oxoxoo-oxoooxooo"

function expectSame(found, wanted, what) {
  const [left, right] = [JSON.stringify(found), JSON.stringify(wanted)]
  expect(left === right, `${what}: found ${left}, but wanted ${right}`)
}

// By the time that anything is pressed, the studio's clock is well past zero.
async function arriveAt(link) {
  await follow(link)
  await wait(3000)
}

// A symbol's sound, and the loudness that the page shows for it, as in "dog 4".
function read(symbol) {
  if (symbol.matches(".giggle")) return `giggle ${symbol.textContent}`
  if (symbol.matches(".snore")) return "snore 1"
  const kind = [...symbol.classList].find(name => name.startsWith("sound-"))
  const label = symbol.querySelector("title") ?? document.querySelector(`.loop.${kind} header b`)
  return `${kind.replace("sound-", "")} ${label.textContent.at(-1)}`
}

// The voices are told apart by how many milliseconds they last, which is the same at any pitch.
const voiceLasting = {
  185: "giggle",
  240: "dog",
  280: "keys",
  285: "giggle",
  300: "footsteps",
  350: "door",
  500: "washer",
  520: "snore",
  1100: "bell",
}

// Names a source as `read` does a symbol, but from its samples. Loudness 1 measures 0.018, each
// loudness above it is 3 dB more, and muffling takes off three tenths.
async function hear({ buffer }, isEyeOpen) {
  const volume = (await volumeOf(buffer)) / (isEyeOpen ? 1 : 0.7)
  const loudness = Number((1 + 2 * Math.log2(volume / 0.018)).toFixed(1))
  return `${voiceLasting[Math.round(buffer.duration * 1000)]} ${loudness}`
}

// Goes once along the route, and gives what was drawn and what was started at each step.
async function lap(button, isEyeOpenAt) {
  const found = []
  await click(button)
  await wait(100)
  for (let step = 0; step < steps; step++) {
    const isEyeOpen = isEyeOpenAt(step)
    if (isEyeOpen !== (found.at(-1)?.isEyeOpen ?? false)) {
      await click(isEyeOpen ? "Open one eye" : "Shut your eye")
    }
    await wait(step === 0 ? 200 : stepMs(step - 1))
    const lit = document.querySelector(`.sounding[data-step="${step}"]`)
    expect(lit, `step ${step} isn't lit in its turn`)
    const drawn = [...lit.querySelectorAll(".noise, .giggle, .snore")].map(read)
    found.push({ step, isEyeOpen, drawn, sources: studio.sources.splice(0) })
  }
  return found
}

async function expectAsDrawn(found) {
  for (const { step, isEyeOpen, drawn, sources } of found) {
    const heard = await Promise.all(sources.map(source => hear(source, isEyeOpen)))
    expectSame(heard.toSorted(), drawn.toSorted(), `the sounds at step ${step}`)
  }
}

function expectInTime(found) {
  let due = found[0].sources[0].time
  for (const { step, sources } of found) {
    for (const { time, delay } of sources) {
      expect(Math.abs(time - due) < 0.001, `step ${step} is played at ${time} s, and not ${due} s`)
      expect(0 < delay && delay < 0.1, `step ${step} is played ${delay} s after it's lit`)
    }
    due += stepMs(step) / 1000
  }
}

function expectNoClipping(recorded) {
  const peak = recorded.reduce((most, sample) => Math.max(most, Math.abs(sample)), 0)
  expect(0.1 < peak && peak < 1, `the peak is ${peak}`)
}

async function getCaught() {
  await arriveAt("home/gooo-oooo-ooo-ooo")
  await click("Carry me in")
  await wait(3000)
}

const checks = {
  async "just the map's sounds come out, each on its step and as loud as it's shown"() {
    await arriveAt(alibi)
    const found = await lap("Carry me in", step => step % 8 >= 5)
    await expectAsDrawn(found)
    expectInTime(found)
    expect(found.some(({ sources }) => sources.length === 4), "no step has four sounds")

    const [left, right] = await recording()
    for (const { step, sources } of found) {
      for (const source of sources) {
        const share = (shareIn(left, source) + shareIn(right, source)) / 2
        expect(share > 0.5, `only ${share} of a sound at step ${step} reaches the loudspeakers`)
      }
    }
  },

  async "with every station sounding and an eye open, nothing is dropped or clipped"() {
    await arriveAt("cousins-free/ggg-xxx-xxx-xxx-xxx")
    const found = await lap("Play", () => true)
    await expectAsDrawn(found)
    expect(found.every(({ sources }) => sources.length === 5), "a step hasn't five sounds")
    for (const channel of await recording()) expectNoClipping(channel)
  },

  async "the loudest draft, with a door on every step as well, isn't clipped"() {
    await arriveAt("cousins/gggggg-xxoo-xxooo-xxo-xxooo")
    await click("Keep it")
    for (const label of ["The Cousins': change house", "Build a house"]) await click(label)
    for (const slot of all(".slot select")) await pick(slot, "Door")
    await click("Lines")
    await pick(control("Keys: Noise"), "Pipes")
    for (const line of ["Footsteps", "Washing machine", "Pipes", "Dog"]) {
      await pick(control(`${line}: First stop`), "Wheelie Bins")
      await pick(control(`${line}: Last stop`), "Bunk Ladder")
      await pick(control(`${line}: Longest`), "3")
      await pick(control(`${line}: May sound`), "3")
      await click(`${line} 3, silent`)
    }
    await wait(1000)
    studio.sources.splice(0)
    const found = await lap("Rehearse", () => true)
    for (const { step, drawn, sources } of found) {
      expectSame([drawn.length, sources.length], [6, 6], `the sounds at step ${step} (${drawn})`)
    }
    for (const channel of await recording()) expectNoClipping(channel)
  },

  async "the first tap is heard, though it's what starts the sound"() {
    await arriveAt("home/oooo-oooo-ooo-ooo")
    await click("Dog 1, silent")
    expectSame(studio.sources.length, 1, "the number of sounds")
    expectSame(await hear(studio.sources[0], false), "dog 4", "the sample")
  },

  async "a tap is heard after the browser has suspended the sound"() {
    await arriveAt("home/oooo-oooo-ooo-ooo")
    await click("Dog 1, silent")
    await wait(1000)
    studio.context.state = "suspended"
    await click("Keys 1, silent")
    expectSame(studio.sources.length, 2, "the number of sounds")
  },

  async "however the sound is woken, and however slowly, just its first notes wait for it"() {
    await arriveAt("home/oooo-xxoo-ooo-ooo")
    studio.wakingMs = 700
    const ways = [
      [["Dog 1, silent"], "dog 4"],
      [["Rehearse"], "footsteps 3", "Stop"],
      [["Carry me in"], "footsteps 3", "Put me down"],
      [["Keys 1, silent", "Keys 2, silent", "Dog 2, silent"], "keys 3"],
    ]
    for (const [presses, first, stop] of ways) {
      for (const label of presses) await click(label)
      await wait(750)
      const heard = await Promise.all(studio.sources.splice(0).map(source => hear(source, false)))
      expectSame(heard, [first], `the sounds after ${presses[0]}`)
      if (stop) await click(stop)
      await wait(1000)
      studio.context.state = "suspended"
    }
  },

  async "while the sound is suspended, notes don't pile up"() {
    await arriveAt(alibi)
    await click("Rehearse")
    await wait(300)
    studio.context.state = "suspended"
    await wait(3000)
    expectSame(studio.sources.splice(0).length, 2, "the number of sounds")
    await click("Stop")
    await expectAsDrawn(await lap("Rehearse", () => false))
  },

  async "the announcer chimes, and then speaks in an English voice that's on the device"() {
    studio.voices = [
      { name: "Cloud", lang: "en-GB", localService: false },
      { name: "Amélie", lang: "fr-FR", localService: true },
      { name: "Sam", lang: "en-US", localService: true },
    ]
    await getCaught()
    const heard = await Promise.all(studio.sources.map(source => hear(source, false)))
    expectSame(heard, ["giggle 1", "bell 2", "bell 2", "bell 2"], "the giggle and the chime")
    await click("Back to the car")
    const farewell = "Sam: This service terminates here. You can walk."
    expectSame(studio.speech, [farewell, "hushed"], "what's spoken")
  },

  async "with no such voice, the words aren't sent anywhere"() {
    studio.voices = [{ name: "Cloud", lang: "en-GB", localService: false }]
    await getCaught()
    expect(document.querySelector(".ending"), "the ride hasn't ended")
    expectSame(studio.speech, [], "what's spoken")
  },
}
