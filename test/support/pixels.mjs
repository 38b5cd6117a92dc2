// Reading colors off the screen.
export function isNear(color, other) {
  return color.every((channel, at) => Math.abs(channel - other[at]) <= 2)
}

// Runs by `Tab.look`. It reads a grid of points from each of these elements, at these shares of its
// width and height.
export function colorGrids(colorAt, selector, shares) {
  return [...document.querySelectorAll(selector)].map(element => {
    // A spinning disc is larger than the window that it shows through.
    const box = (element.closest(".window") ?? element).getBoundingClientRect()
    return {
      name: element.cloneNode().outerHTML,
      isVisible: element.checkVisibility({ visibilityProperty: true }),
      colors: shares.flatMap(across => shares.map(down =>
        colorAt(box.x + across * box.width, box.y + down * box.height))),
    }
  })
}
