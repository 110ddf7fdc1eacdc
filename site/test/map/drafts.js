function expectNamesOnSigns() {
  for (const stop of all(".map .stop")) {
    const [sign, words] = [...stop.children].map(part => part.getBBox())
    const isInside = sign.x < words.x && words.x + words.width < sign.x + sign.width
    expect(isInside, `${stop.textContent} runs off its sign`)
  }
}

const limit = (label, line) => all(`select[aria-label$=": ${label}"]`)[line]

// A draft with the widest names, an event on every step, and every station of five lines sounding.
// The largest dots are on neighbouring lanes.
async function buildCrowded(house, lines) {
  await follow(`${house}-free/ooo${"-ooo".repeat(lines - 1)}`)
  await click(document.querySelector("button.house").ariaLabel)
  await click("Build a house")
  if (document.querySelector("dialog.confirm")) await click("Replace")
  for (const name of all(".name input")) await fill(name, "W".repeat(16))
  for (const [step, slot] of all(".slot select").entries()) {
    await pick(slot, ["Glance", "Creak", "Snail"][step % 3])
  }
  await click("Lines")
  if (lines < 5) await click("Add a line")
  for (const [line, noise] of ["Washing", "Dog", "Pipes"].entries()) {
    const holder = all(`select[aria-label^="${noise}"][aria-label$=": Noise"]`)[0]
    if (holder) await fill(holder, "0")
    await pick(limit("Noise", line), noise)
  }
  for (let line = 0; line < 5; line++) await fill(limit("Longest", line), "3")
  for (let line = 0; line < 4; line++) await fill(limit("May sound", line), "16")
  await click("Clear")
  for (const station of all(".station")) {
    station.dispatchEvent(new MouseEvent("click", { bubbles: true }))
  }
}

async function runLines(stopsFor) {
  for (let line = 0; line < 4; line++) {
    await fill(limit("First stop", line), stopsFor(line)[0])
    await fill(limit("Last stop", line), stopsFor(line)[1])
  }
  await nextFrame()
}

const checks = {
  async "in the most crowded drafts, nothing is covered, and a tap on a dot goes to its station"() {
    for (const [house, lines] of Object.entries(lineCounts)) {
      await buildCrowded(house, lines)
      document.querySelector(".toasts").style.display = "none"
      const last = all(".map .stop").length - 1
      await runLines(() => [0, last])
      expectNamesOnSigns()
      expectNothingCovered()
      expectTapsToLand(5 * all(".step").length)

      // Between each two stops, the inner and the outer lanes start or end, together and apart.
      for (let stop = 1; stop <= last; stop++) {
        for (const starters of [[], [0, 1], [2, 3], [0, 1, 2, 3]]) {
          await runLines(line => (starters.includes(line) ? [stop, last] : [0, stop - 1]))
          expectNothingCovered()
        }
      }
    }
  },

  async "a name in any script stays on its sign"() {
    await click("Home: change house")
    await click("Build a house")
    for (const count of [1, 5, 16]) {
      for (const [stop, character] of ["i", "家", "﷽", "👨‍👩‍👧", "Ж", "Ǆ"].entries()) {
        await fill(all(".name input")[stop + 1], character.repeat(count))
      }
      await nextFrame()
      expect(all(".map .stop")[1].textContent.length === count, "a name was refused")
      expectNamesOnSigns()
      expectNothingCovered()
    }
  },
}
