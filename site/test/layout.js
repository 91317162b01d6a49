// layout.py puts this in the page, to say what's wrong with the way it's laid out now.
(() => {
  // No case sees a plan that an earlier one saved.
  localStorage.clear()
  sessionStorage.clear()

  // A link that can't be copied is shown instead.
  navigator.clipboard.writeText = () => Promise.reject(new DOMException("", "NotAllowedError"))
  document.execCommand = () => false

  // Boxes are rounded, so those that only touch may seem to overlap by this many pixels.
  const slack = 0.5

  // Controls, houses and cells.
  const things = "button, .sortable-row, .slot, .voice, .vacant, .fit i"

  // These are meant to be above the page, so each is judged by itself.
  const popups = ".floating-panel, dialog, .toast"

  // These may be off the screen, since their own frames scroll to them.
  const scrolled = ".doors, .data-table"

  const holds = (outer, inner) => outer.left - slack <= inner.left && inner.right <= outer.right + slack
  const covers = (a, b) =>
    Math.min(a.right, b.right) - Math.max(a.left, b.left) > slack &&
    Math.min(a.bottom, b.bottom) - Math.max(a.top, b.top) > slack

  const nameOf = element =>
    `<${element.localName} class="${element.getAttribute("class") ?? ""}"> ${element.ariaLabel ?? element.textContent.trim()}`

  // Each thing, icon and line of words. Words are taken to be as tall as their small letters, since
  // close lines have boxes that overlap.
  function* pieces(root) {
    const walker = document.createTreeWalker(root, NodeFilter.SHOW_ELEMENT | NodeFilter.SHOW_TEXT, node =>
      node.matches?.(`.sr-only, .street, .sheet, ${popups}`) ? NodeFilter.FILTER_REJECT : NodeFilter.FILTER_ACCEPT)
    for (let node; node = walker.nextNode();) {
      if (node.matches?.(`${things}, svg`)) yield { node, name: nameOf(node), box: node.getBoundingClientRect().toJSON() }
      if (node.nodeType !== Node.TEXT_NODE) continue
      for (const { 0: word, index } of node.data.matchAll(/\S+/g)) {
        const range = new Range()
        range.setStart(node, index)
        range.setEnd(node, index + word.length)
        for (const { left, right, top, bottom, height } of range.getClientRects()) {
          yield { node, name: `"${word}"`, box: { left, right, top: top + height / 4, bottom: bottom - height / 4 } }
        }
      }
    }
  }

  function faults() {
    const page = document.documentElement
    const screen = { left: 0, right: page.clientWidth }
    const found = page.scrollWidth > page.clientWidth ? [`The page is ${page.scrollWidth} wide.`] : []
    for (const root of [document.body, ...document.querySelectorAll(popups)]) {
      const drawn = [...pieces(root)].filter(({ box }) => box.right > box.left)
      drawn.forEach(({ node, name, box }, at) => {
        const holder = node.parentElement.closest(`${things}, ${popups}`)
        const isInOwnPopup = node.parentElement.closest(popups) === root
        if (holder && !holds(holder.getBoundingClientRect(), box)) found.push(`${name} spills out of ${nameOf(holder)}.`)
        if ((isInOwnPopup || !node.parentElement.closest(scrolled)) && !holds(screen, box)) found.push(`${name} is off the screen.`)
        for (const earlier of drawn.slice(0, at)) {
          if (covers(box, earlier.box) && !earlier.node.contains(node)) found.push(`${name} covers ${earlier.name}.`)
        }
      })
    }

    return [...new Set(found)]
  }

  window.layout = { holds, covers, faults }
})()
