let seed = 1
const below = limit => (seed = (seed * 48271) % 2147483647) % limit

// Any tune that keeps to the limits of the loops on the page.
function randomTune() {
  return all(".loop").map(loop => {
    const { ariaValueMin, ariaValueMax } = loop.querySelector(".handle")
    const marks = Array(Number(ariaValueMin) + below(ariaValueMax - ariaValueMin + 1)).fill("o")
    const allowance = loop.querySelector(".allowance")?.textContent.match(/of (\d+)/)[1]
    if (!allowance) return marks.map(() => "oooggz"[below(6)]).join("")
    for (let count = 0; count < allowance; count++) marks[below(marks.length)] = "x"
    return marks.join("")
  }).join("-")
}

// After this, elementFromPoint finds what's seen at a point, and not what would take a tap there.
function hitWhatIsPainted() {
  const sheet = new CSSStyleSheet()
  sheet.replaceSync(`
    .map * { pointer-events: visiblePainted !important; transition: none !important }
    .map .reach, .toasts { display: none !important }
  `)
  document.adoptedStyleSheets.push(sheet)
}

const checks = {
  async "in the six houses, no name or badge covers another, or a station"() {
    for (const [house, lines] of Object.entries(lineCounts)) {
      await follow(`${house}-free/ggg${"-xxx".repeat(lines - 1)}`)
      expectNothingCovered()
      document.querySelector("[role=switch]").click()
      await nextFrame()
      expectNothingCovered()
    }
  },

  // Free play has every line at every step, so it has all of a puzzle's stations and more.
  async "a tap anywhere on a dot goes to that dot's station"() {
    for (const [house, lines] of Object.entries(lineCounts)) {
      await follow(`${house}-free/ggg${"-xxx".repeat(lines - 1)}`)
      expectTapsToLand(lines * all(".step").length)
    }
  },

  async "the middle of every sound and every warning can be seen, whatever the tune"() {
    hitWhatIsPainted()
    for (const [house, lines] of Object.entries(lineCounts)) {
      await follow(`${house}-free/ooo${"-ooo".repeat(lines - 1)}`)
      document.querySelector("[role=switch]").click()
      await nextFrame()
      for (let round = 0; round < 25; round++) {
        await follow(`${house}/${randomTune()}`)
        for (const symbol of all(".map :is(.noise, .giggle, .snore, .doubt)")) {
          const points = ringAround(symbol.querySelector("circle, path") ?? symbol, 3)
          const seen = points.filter(({ x, y }) => symbol.contains(document.elementFromPoint(x, y)))
          const step = symbol.closest(".step").dataset.step
          expect(seen.length > points.length / 2, `${symbol.classList} at step ${step} is hidden`)
        }
      }
    }
  },
}
