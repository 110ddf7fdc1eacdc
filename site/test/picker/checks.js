async function find(selector) {
  while (!document.querySelector(selector)) await nextFrame()
  return all(selector)
}

const hasRing = element => getComputedStyle(element).outlineStyle !== "none"

const checks = {
  async "the focus ring goes round a house's whole card, with its stamps"() {
    const [opener] = await find("button.house")
    opener.click()
    for (const card of await find(".houses[open] > ul > li")) {
      const button = card.querySelector(".plain")
      button.focus({ focusVisible: true })
      await nextFrame()
      const ringed = (await find(".houses *")).filter(hasRing)
      const isRoundCard = ringed.length === 1 && ringed[0] === card && card.querySelector(".stamps")
      expect(isRoundCard, `${button.ariaLabel}: the ring isn't round the card`)
    }
  },
}
