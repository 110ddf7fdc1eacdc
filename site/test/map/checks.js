const all = selector => [...document.querySelectorAll(selector)]
const nextFrame = () => new Promise(requestAnimationFrame)

const lineCounts = { home: 4, cousins: 5, gran: 5, boat: 5, flat: 5, hotel: 5 }

function expect(isTrue, complaint) {
  if (!isTrue) throw new Error(`${location.hash}: ${complaint}`)
}

async function follow(link) {
  await new Promise(resume => {
    addEventListener("hashchange", resume, { once: true })
    location.hash = link
  })
  do await nextFrame(); while (!document.querySelector(".borrowed"))
}

// The station that a dot or a target belongs to, as in "dog at step 3".
function stationOf(element) {
  const sound = [...element.classList].find(name => name.startsWith("sound-"))?.slice(6)
  const step = element.closest(".step")?.dataset.step
  return `${element.closest(".giggle, .snore") ? "giggle" : sound} at step ${step}`
}

// Points on the screen, in a ring around the middle of a shape. The radius is in the map's units.
function ringAround(shape, radius) {
  const { x, y, width, height } = shape.getBBox()
  return Array.from({ length: 8 }, (_, eighths) => {
    const angle = (eighths * Math.PI) / 4
    const [across, down] = [radius * Math.cos(angle), radius * Math.sin(angle)]
    const point = new DOMPoint(x + width / 2 + across, y + height / 2 + down)
    return point.matrixTransform(shape.getScreenCTM())
  })
}

let seed = 1
const below = limit => (seed = (seed * 48271) % 2147483647) % limit

// Any tune that keeps to the limits of the loops on the page.
function randomTune() {
  return all(".loop").map(loop => {
    const { ariaValueMin, ariaValueMax } = loop.querySelector(".handle")
    const marks = Array(Number(ariaValueMin) + below(ariaValueMax - ariaValueMin + 1)).fill("o")
    const allowance = loop.querySelector(".allowance")?.textContent.match(/of (\d+)/)[1]
    if (!allowance) return marks.map(() => "oooggz"[below(6)]).join("")
    for (let count = 0; count < allowance; count++) marks[below(marks.length)] = "x"
    return marks.join("")
  }).join("-")
}

// After this, elementFromPoint finds what's seen at a point, and not what would take a tap there.
function hitWhatIsPainted() {
  const sheet = new CSSStyleSheet()
  sheet.replaceSync(`
    .map * { pointer-events: visiblePainted !important; transition: none !important }
    .map .reach, .toasts { display: none !important }
  `)
  document.adoptedStyleSheets.push(sheet)
}

// Points on the screen, all over a shape and out to the edge of its outline.
function pointsOn(shape) {
  const { x, y, width, height } = shape.getBBox(), toScreen = shape.getScreenCTM()
  const isOutlined = getComputedStyle(shape).stroke !== "none"
  const points = []
  if (shape.matches("circle")) {
    const radius = width / 2 + (isOutlined ? 0.7 : -0.3)
    points.push([x + width / 2, y + height / 2])
    for (let angle = 0; angle < 2 * Math.PI; angle += Math.PI / 16) {
      points.push([points[0][0] + radius * Math.cos(angle), points[0][1] + radius * Math.sin(angle)])
    }
  } else {
    for (let across = 0; across <= 40; across++) {
      for (let down = 0; down <= 4; down++) {
        points.push([x + (width * across) / 40, y + (height * down) / 4])
      }
    }
  }
  return points.map(point => new DOMPoint(...point))
    .filter(point => shape.matches("circle") || shape.isPointInFill(point))
    .map(point => point.matrixTransform(toScreen))
}

function reachesInto(shape, other) {
  const fromScreen = other.getScreenCTM().inverse()
  const isOutlined = getComputedStyle(other).stroke !== "none"
  return pointsOn(shape).map(point => point.matrixTransform(fromScreen))
    .some(point => other.isPointInFill(point) || (isOutlined && other.isPointInStroke(point)))
}

const areNear = (a, b) =>
  a.left < b.right + 3 && b.left < a.right + 3 && a.top < b.bottom + 3 && b.top < a.bottom + 3

const describe = shape =>
  `${shape.parentNode.classList} ${shape.classList} ${shape.closest(".step")?.dataset.step ?? ""}`

function expectNothingCovered() {
  const measured = selector => all(selector).map(shape => [shape, shape.getBoundingClientRect()])
  const signs = measured(`.map :is(.stop, .terminus) rect,
    .map :is(.line-end, .fixture, .glance, .sight) > .disc`)
  const stations = measured(".map .call")
  expect(signs.length >= 8 && stations.length >= 48, "the map is bare")
  for (const [sign, box] of signs) {
    for (const [other, otherBox] of [...signs, ...stations]) {
      if (other === sign || !areNear(box, otherBox)) continue
      const isCovered = reachesInto(sign, other) || reachesInto(other, sign)
      expect(!isCovered, `${describe(sign)} covers ${describe(other)}`)
    }
  }
}

const checks = {
  async "in the six houses, no name or badge covers another, or a station"() {
    for (const [house, lines] of Object.entries(lineCounts)) {
      await follow(`${house}-free/ggg${"-xxx".repeat(lines - 1)}`)
      expectNothingCovered()
      document.querySelector("[role=switch]").click()
      await nextFrame()
      expectNothingCovered()
    }
  },

  // Free play has every line at every step, so it has all of a puzzle's stations and more.
  async "a tap anywhere on a dot goes to that dot's station"() {
    for (const [house, lines] of Object.entries(lineCounts)) {
      await follow(`${house}-free/ggg${"-xxx".repeat(lines - 1)}`)
      const dots = all(".map .call.noise, .map .giggle circle")
      expect(dots.length === lines * all(".step").length, "some stations have no dot")
      for (const dot of dots) {
        // A dot's dark outline covers the last unit of its radius.
        for (const { x, y } of ringAround(dot, dot.r.baseVal.value - 1.1)) {
          const [wanted, found] = [stationOf(dot), stationOf(document.elementFromPoint(x, y))]
          expect(found === wanted, `a tap on ${wanted} goes to ${found}`)
        }
      }
    }
  },

  async "the middle of every sound and every warning can be seen, whatever the tune"() {
    hitWhatIsPainted()
    for (const [house, lines] of Object.entries(lineCounts)) {
      await follow(`${house}-free/ooo${"-ooo".repeat(lines - 1)}`)
      document.querySelector("[role=switch]").click()
      await nextFrame()
      for (let round = 0; round < 25; round++) {
        await follow(`${house}/${randomTune()}`)
        for (const symbol of all(".map :is(.noise, .giggle, .snore, .doubt)")) {
          const points = ringAround(symbol.querySelector("circle, path") ?? symbol, 3)
          const seen = points.filter(({ x, y }) => symbol.contains(document.elementFromPoint(x, y)))
          const step = symbol.closest(".step").dataset.step
          expect(seen.length > points.length / 2, `${symbol.classList} at step ${step} is hidden`)
        }
      }
    }
  },
}
