// Ways to look at the map, which map.py and drafts.py share.

const lineCounts = { home: 4, cousins: 5, gran: 5, boat: 5, flat: 5, hotel: 5 }

// The station that a dot or a target belongs to, as in "dog at step 3".
function stationOf(element) {
  const sound = [...element.classList].find(name => name.startsWith("sound-"))?.slice(6)
  const step = element.closest(".step")?.dataset.step
  return `${element.closest(".giggle, .snore") ? "giggle" : sound} at step ${step}`
}

// Points on the screen, in a ring around the middle of a shape. The radius is in the map's units.
function ringAround(shape, radius) {
  const { x, y, width, height } = shape.getBBox()
  return Array.from({ length: 8 }, (_, eighths) => {
    const angle = (eighths * Math.PI) / 4
    const [across, down] = [radius * Math.cos(angle), radius * Math.sin(angle)]
    const point = new DOMPoint(x + width / 2 + across, y + height / 2 + down)
    return point.matrixTransform(shape.getScreenCTM())
  })
}

// A circle or a rounded rectangle, with its outline, is all that's within `radius` of its core. The
// core is a point or a rectangle, and is given by points on the screen all round its edge.
function measure(shape) {
  const { x, y, width, height } = shape.getBBox(), toScreen = shape.getScreenCTM()
  const { stroke, strokeWidth } = getComputedStyle(shape)
  const corner = shape.matches("circle") ? width / 2 : shape.rx.baseVal.value
  const outline = stroke === "none" ? 0 : parseFloat(strokeWidth) / 2
  const [coreWidth, coreHeight] = [width - 2 * corner, height - 2 * corner]
  const at = (across, down) =>
    new DOMPoint(x + corner + across * coreWidth, y + corner + down * coreHeight)
      .matrixTransform(toScreen).toJSON()
  const shares = Array.from({ length: 41 }, (_, index) => index / 40)
  const core = shape.matches("circle")
    ? [at(0, 0)]
    : shares.flatMap(share => [at(share, 0), at(share, 1), at(0, share), at(1, share)])
  const scale = Math.min(Math.hypot(toScreen.a, toScreen.b), Math.hypot(toScreen.c, toScreen.d))
  const box = shape.getBoundingClientRect().toJSON()
  return { shape, box, core, radius: (corner + outline) * scale }
}

const areNear = (a, b) =>
  a.left < b.right + 3 && b.left < a.right + 3 && a.top < b.bottom + 3 && b.top < a.bottom + 3

const distance = (a, b) => Math.hypot(a.x - b.x, a.y - b.y)

const overlap = (one, other) =>
  areNear(one.box, other.box) &&
  one.core.some(a => other.core.some(b => distance(a, b) < one.radius + other.radius))

const describe = shape =>
  `${shape.parentNode.classList} ${shape.classList} ${shape.closest(".step")?.dataset.step ?? ""}`

function expectNothingCovered() {
  const signs = all(`.map :is(.stop, .terminus) rect,
    .map :is(.line-end, .fixture, .glance, .sight) > .disc`).map(measure)
  const stations = all(".map .call").map(measure)
  expect(signs.length >= 8 && stations.length >= 48, "the map is bare")
  for (const sign of signs) {
    const covered = [...signs, ...stations].find(other => other !== sign && overlap(sign, other))
    expect(!covered, `${describe(sign.shape)} covers ${covered && describe(covered.shape)}`)
  }
}

function expectTapsToLand(dotCount) {
  const dots = all(".map .call.noise, .map .giggle circle")
  expect(dots.length === dotCount, "some stations have no dot")
  for (const dot of dots) {
    // A dot's dark outline covers the last unit of its radius.
    for (const { x, y } of ringAround(dot, dot.r.baseVal.value - 1.1)) {
      const [wanted, found] = [stationOf(dot), stationOf(document.elementFromPoint(x, y))]
      expect(found === wanted, `a tap on ${wanted} goes to ${found}`)
    }
  }
}
