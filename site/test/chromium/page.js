// Ways to work the page and to complain about it. driver.py gives these to every script's checks.

const all = selector => [...document.querySelectorAll(selector)]
const nextFrame = () => new Promise(requestAnimationFrame)

// How to wait for the page to catch up. A script with a clock of its own replaces this.
let catchUp = nextFrame

function expect(isTrue, complaint) {
  if (!isTrue) throw new Error(`${location.hash}: ${complaint}`)
}

function control(label) {
  const found = all("button, select, [role=button]")
    .find(each => (each.ariaLabel ?? each.textContent) === label)
  expect(found, `there's no "${label}"`)
  return found
}

async function follow(link) {
  await new Promise(resume => {
    addEventListener("hashchange", resume, { once: true })
    location.hash = link
  })
  do await catchUp(); while (!document.querySelector(".borrowed"))
}

async function click(label) {
  control(label).dispatchEvent(new MouseEvent("click", { bubbles: true }))
  await catchUp()
}

// This doesn't wait for a frame, since a check may fill in hundreds of fields.
async function fill(field, value) {
  field.value = value
  field.dispatchEvent(new Event(field.matches("select") ? "change" : "input", { bubbles: true }))
  await Promise.resolve()
}

const pick = (select, start) =>
  fill(select, [...select.options].find(option => option.text.startsWith(start)).value)
