// This runs before the page does. It looks at the page as it's laid out, and each list is of faults.
{
  const all = (selector, within = document) => [...within.querySelectorAll(selector)]
  const nameOf = element => element.ariaLabel ?? element.textContent.trim()

  const spills = (inner, outer) => inner.left < outer.left - 0.5 || inner.right > outer.right + 0.5

  function wordsIn(element) {
    const words = [], texts = document.createTreeWalker(element, NodeFilter.SHOW_TEXT)
    while (texts.nextNode()) {
      const range = new Range()
      range.selectNodeContents(texts.currentNode)
      words.push(...range.getClientRects())
    }
    return words.filter(box => box.width > 0)
  }

  // Tries all along its edges, short of the round corners.
  function covers(button) {
    const { left, right, top, bottom, width, height } = button.getBoundingClientRect()
    const points = [0.3, 0.5, 0.7].flatMap(share => [
      [left + share * width, top + 2], [left + share * width, bottom - 2],
      [left + 2, top + share * height], [right - 2, top + share * height],
    ])
    const hits = points.map(([x, y]) => document.elementFromPoint(x, y))
    const cover = hits.find(it => !button.contains(it))
    return cover === undefined ? [] : `${nameOf(button)} is under ${cover?.cloneNode().outerHTML}`
  }

  window.reach = {
    // She may scroll up and down to a button, but not sideways.
    buttons(selector) {
      const within = document.querySelector(":modal") ?? document
      return all(selector, within).flatMap(button => {
        button.scrollIntoView({ block: "center", behavior: "instant" })
        for (let it = button; it; it = it.parentElement) it.scrollLeft = 0
        const box = button.getBoundingClientRect(), name = nameOf(button)
        if (spills(box, { left: 0, right: screen.width })) return `${name} is off the side`
        if (wordsIn(button).some(word => spills(word, box))) return `${name} is too narrow`
        return covers(button)
      })
    },

    // This doesn't scroll, since that would hide a tip.
    covered: () => all("button, select").flatMap(covers),

    // Words that keep to their own place can't overlap a neighbor's.
    cards() {
      return all(".place")
        .filter(place => wordsIn(place).some(word => spills(word, place.getBoundingClientRect())))
        .map(place => `${nameOf(place)} spills its words`)
    },

    // Pours a drop into a glass, and says which side of it the jug is on.
    async sideOfJug(glass) {
      document.querySelector(`[aria-label="Pour into glass ${glass}"]`).click()
      await null
      const [jug, rim] = [".tipped-jug > g", ".rim"]
        .map(part => document.querySelector(`#glass-${glass} ${part}`).getBoundingClientRect())
      return jug.left + jug.right < rim.left + rim.right ? "left" : "right"
    },
  }
}
