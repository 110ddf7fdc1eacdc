// Each check gets a fresh page, in the studio of studio.js.

const steps = 48

// At the Cousins', a step takes 270 ms on average, and they're long and short by turns.
const stepMs = step => (step % 2 === 0 ? 324 : 216)

// This reaches Bed. It has five lines, a door, and up to four sounds on a step.
const alibi = "cousins/zogozog-xoxo-ooxxo-oxoxoo-oxoooxooo"

function expect(isTrue, complaint) {
  if (!isTrue) throw new Error(complaint)
}

function expectSame(found, wanted, what) {
  const [left, right] = [JSON.stringify(found), JSON.stringify(wanted)]
  expect(left === right, `${what}: found ${left}, but wanted ${right}`)
}

async function follow(link) {
  location.hash = link
  while (!document.querySelector(".borrowed")) await wait(10)
  await wait(3000)
}

async function click(label) {
  const control = [...document.querySelectorAll("button, [role=button]")]
    .find(each => (each.ariaLabel ?? each.textContent) === label)
  expect(control, `there's no "${label}" to click`)
  control.dispatchEvent(new MouseEvent("click", { bubbles: true }))
  await wait(0)
}

// A symbol's sound, and the loudness that the page shows for it.
function read(symbol) {
  if (symbol.matches(".giggle")) return { sound: "giggle", loudness: Number(symbol.textContent) }
  if (symbol.matches(".snore")) return { sound: "snore", loudness: 1 }
  const sound = [...symbol.classList].find(name => name.startsWith("sound-"))
  const label = symbol.querySelector("title") ?? document.querySelector(`.loop.${sound} header b`)
  return { sound, loudness: Number(label.textContent.at(-1)) }
}

// Loudness 1 measures 0.034, each level is 3 dB more, and muffling takes off three tenths.
async function loudnessOf({ buffer }, isEyeOpen) {
  const level = (await levelAbove(buffer, 110)) / (isEyeOpen ? 1 : 0.7)
  return Number((1 + 2 * Math.log2(level / 0.034)).toFixed(1))
}

// Goes once along the route, and gives what was drawn and what was started at each step.
async function lap(button, isEyeOpenAt) {
  const found = []
  await click(button)
  await wait(100)
  for (let step = 0; step < steps; step++) {
    const isEyeOpen = isEyeOpenAt(step)
    if (isEyeOpen !== (found.at(-1)?.isEyeOpen ?? false)) {
      await click(isEyeOpen ? "Open one eye" : "Shut your eye")
    }
    await wait(step === 0 ? 200 : stepMs(step - 1))
    const lit = document.querySelector(`.sounding[data-step="${step}"]`)
    expect(lit, `step ${step} isn't lit in its turn`)
    const drawn = [...lit.querySelectorAll(".noise, .giggle, .snore")].map(read)
    found.push({ step, isEyeOpen, drawn, sources: studio.sources.splice(0) })
  }
  return found
}

async function expectAsDrawn(found) {
  // The sounds that each buffer could be, going by all of the steps that it's been played on.
  const candidates = new Map()
  for (const { step, isEyeOpen, drawn, sources } of found) {
    const heard = await Promise.all(sources.map(source => loudnessOf(source, isEyeOpen)))
    const shown = drawn.map(symbol => symbol.loudness)
    expectSame(heard.toSorted(), shown.toSorted(), `the loudness of each sound at step ${step}`)
    sources.forEach(({ buffer }, index) => {
      const here = drawn.filter(each => each.loudness === heard[index]).map(each => each.sound)
      const left = (candidates.get(buffer) ?? here).filter(sound => here.includes(sound))
      expect(left.length > 0, `step ${step} plays another sound in place of ${here}`)
      candidates.set(buffer, left)
    })
  }
}

function expectInTime(found) {
  let due = found[0].sources[0].time
  for (const { step, sources } of found) {
    for (const { time, delay } of sources) {
      expect(Math.abs(time - due) < 0.001, `step ${step} is played at ${time} s, and not ${due} s`)
      expect(0 < delay && delay < 0.1, `step ${step} is played ${delay} s after it's lit`)
    }
    due += stepMs(step) / 1000
  }
}

function expectNoClipping(recorded) {
  const peak = recorded.reduce((most, sample) => Math.max(most, Math.abs(sample)), 0)
  expect(0.1 < peak && peak < 1, `the peak is ${peak}`)
}

async function getCaught() {
  await follow("home/gooo-oooo-ooo-ooo")
  await click("Carry me in")
  await wait(3000)
}

const checks = {
  async "just the map's sounds come out, each on its step and as loud as it's shown"() {
    await follow(alibi)
    const found = await lap("Carry me in", step => step % 8 >= 5)
    await expectAsDrawn(found)
    expectInTime(found)
    expect(found.some(({ sources }) => sources.length === 4), "no step has four sounds")

    const [left, right] = await recording()
    for (const { step, sources } of found) {
      for (const source of sources) {
        const share = (shareIn(left, source) + shareIn(right, source)) / 2
        expect(share > 0.5, `only ${share} of a sound at step ${step} reaches the loudspeakers`)
      }
    }
  },

  async "with every station sounding and an eye open, nothing is dropped or clipped"() {
    await follow("cousins-free/ggg-xxx-xxx-xxx-xxx")
    const found = await lap("Play", () => true)
    await expectAsDrawn(found)
    expect(found.every(({ sources }) => sources.length === 5), "a step hasn't five sounds")
    for (const channel of await recording()) expectNoClipping(channel)
  },

  async "the first tap is heard, though it's what starts the sound"() {
    await follow("home/oooo-oooo-ooo-ooo")
    await click("Dog 1, silent")
    expectSame(studio.sources.length, 1, "the number of sounds")
    expectSame(await loudnessOf(studio.sources[0], false), 4, "the dog's loudness")
  },

  async "while the sound is suspended, notes don't pile up"() {
    await follow(alibi)
    await click("Rehearse")
    await wait(300)
    studio.context.state = "suspended"
    await wait(3000)
    expectSame(studio.sources.splice(0).length, 2, "the number of sounds")
    await click("Stop")
    await expectAsDrawn(await lap("Rehearse", () => false))
  },

  async "the announcer chimes, and then speaks in an English voice that's on the device"() {
    studio.voices = [
      { name: "Cloud", lang: "en-GB", localService: false },
      { name: "Amélie", lang: "fr-FR", localService: true },
      { name: "Sam", lang: "en-US", localService: true },
    ]
    await getCaught()
    const heard = await Promise.all(studio.sources.map(source => loudnessOf(source, false)))
    expectSame(heard, [1, 2, 2, 2], "the loudness of the giggle and of the chime")
    await click("Back to the car")
    const farewell = "Sam: This service terminates here. You can walk."
    expectSame(studio.speech, [farewell, "hushed"], "what's spoken")
  },

  async "with no such voice, the words aren't sent anywhere"() {
    studio.voices = [{ name: "Cloud", lang: "en-GB", localService: false }]
    await getCaught()
    expect(document.querySelector(".ending"), "the ride hasn't ended")
    expectSame(studio.speech, [], "what's spoken")
  },
}
