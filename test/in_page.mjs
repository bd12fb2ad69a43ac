// What the scripts read from the page. These all run there, by `tab.run`, and any other function that's
// run there can call them. Tufts go by the numbers that they wear.

export function all(selector) { return [...document.querySelectorAll(selector)] }

export function has(selector) { return document.querySelector(selector) !== null }

export function textOf(selector) { return document.querySelector(selector)?.textContent }

export function address() { return location.pathname + location.search }

export function lineNumbers() { return all("[data-line]").map(line => Number(line.dataset.line)) }

export function markedNumbers() { return all(".doomed .tuft-number").map(it => Number(it.textContent)) }

export function boxOf(selector) { return document.querySelector(selector).getBoundingClientRect() }

export function middleOfBox(box) { return { x: box.x + box.width / 2, y: box.y + box.height / 2 } }

export function middleOf(selector) { return middleOfBox(boxOf(selector)) }

export function middleOfNumber(number) {
  return middleOfBox(all(".tuft-number").find(it => it.textContent == number).getBoundingClientRect())
}

// Scrolls as far as it can toward putting a part at the window's "start" or "center", and gives its middle.
export function bringIntoView(selector, block) {
  document.querySelector(selector).scrollIntoView({ block })
  return middleOf(selector)
}

export function scrollToEnd() { scrollTo(0, document.documentElement.scrollHeight) }

// Whether a part, or one box of its text, is on the screen with nothing over it, a pixel in from the middle
// of each edge. The picture's own parts may lie over each other.
export function isWhole(part, box = part.getBoundingClientRect()) {
  if (box.bottom < 0 || box.top > innerHeight) return false
  const owner = part.closest(".scene > svg") ?? part, { x, y } = middleOfBox(box)
  const edges = [[x, box.top + 1], [x, box.bottom - 1], [box.left + 1, y], [box.right - 1, y]]
  return edges.every(edge => owner.contains(document.elementFromPoint(...edge)))
}

// The names of those that aren't whole.
export function hiddenAmong(parts) {
  return parts.filter(it => !isWhole(it)).map(it => it.dataset.tuft ?? (it.textContent || it.getAttribute("class")))
}

// Evenly spaced points of the screen that an SVG path goes through.
export function pointsAlong(path, count) {
  return Array.from({ length: count }, (_, step) =>
    path.getPointAtLength(path.getTotalLength() * step / count).matrixTransform(path.getScreenCTM()))
}

// Decodes a screenshot onto a canvas, whose getImageData then reads it.
export async function readPixels(png) {
  const picture = await createImageBitmap(new Blob([Uint8Array.from(atob(png), it => it.charCodeAt(0))]))
  const pen = new OffscreenCanvas(picture.width, picture.height).getContext("2d", { willReadFrequently: true })
  pen.drawImage(picture, 0, 0)
  return pen
}

// Takes each transition to its end, and stops what would tremble for ever.
export async function holdStill() {
  await new Promise(done => requestAnimationFrame(() => requestAnimationFrame(done)))
  for (const animation of document.getAnimations()) {
    if (animation.effect.getComputedTiming().endTime === Infinity) animation.cancel()
    else animation.finish()
  }
}
