const all = (selector, within = document) => [...within.querySelectorAll(selector)]
const nextFrame = () => new Promise(requestAnimationFrame)

const lineCounts = { home: 4, cousins: 5, gran: 5, boat: 5, flat: 5, hotel: 5 }

function expect(isTrue, complaint) {
  if (!isTrue) throw new Error(`${location.hash}: ${complaint}`)
}

async function follow(link) {
  await new Promise(resume => {
    addEventListener("hashchange", resume, { once: true })
    location.hash = link
  })
  do await nextFrame(); while (!document.querySelector(".borrowed"))
}

// The station that a dot or a target belongs to, as in "dog at step 3".
function stationOf(element) {
  const sound = [...element.classList].find(name => name.startsWith("sound-"))?.slice(6)
  const step = element.closest(".step")?.dataset.step
  return `${element.closest(".giggle, .snore") ? "giggle" : sound} at step ${step}`
}

// Points on the screen, in a ring around the middle of a shape. The radius is in the map's units.
function ringAround(shape, radius) {
  const { x, y, width, height } = shape.getBBox()
  return Array.from({ length: 8 }, (_, eighths) => {
    const angle = (eighths * Math.PI) / 4
    const [across, down] = [radius * Math.cos(angle), radius * Math.sin(angle)]
    const point = new DOMPoint(x + width / 2 + across, y + height / 2 + down)
    return point.matrixTransform(shape.getScreenCTM())
  })
}

const checks = {
  // Free play has every line at every step, so it has all of a puzzle's stations and more.
  async "a tap anywhere on a dot goes to that dot's station"() {
    for (const [house, lines] of Object.entries(lineCounts)) {
      await follow(`${house}-free/ggg${"-xxx".repeat(lines - 1)}`)
      const dots = all(".map .call.noise, .map .giggle circle")
      expect(dots.length === lines * all(".step").length, "some stations have no dot")
      for (const dot of dots) {
        // A dot's dark outline covers the last unit of its radius.
        for (const { x, y } of ringAround(dot, dot.r.baseVal.value - 1.1)) {
          const [wanted, found] = [stationOf(dot), stationOf(document.elementFromPoint(x, y))]
          expect(found === wanted, `a tap on ${wanted} goes to ${found}`)
        }
      }
    }
  },
}
