#!/usr/bin/env node
// In every room and dialog, a display mode leaves each color as it is in the ordinary look, and
// high contrast has its way with the text.
import { ok } from "node:assert"
import { expectSoon, withBrowser } from "./support/chromium.mjs"
import {
  automaticDark, highContrasts, ordinary, setMode, unreadableWords,
} from "./support/modes.mjs"
import { colorGrids, isNear } from "./support/pixels.mjs"
import { tour } from "./support/tour.mjs"

// A color that comes from the game can only reach the screen by a canvas, a style or a fill. Its
// fills are those that end in an opacity.
const colored = "canvas, [style*=color], [fill$=ff]"

// The dialog if one is open, and otherwise the whole page.
const front = ":modal, :root:not(:has(:modal))"

// A can that can't be picked is faded on purpose, and a sheet under the notice is only its ground.
const leftOut = ":disabled, :disabled *, #sheet:has(~ .notice)"

// The colors in the middle of each colored element that shows.
async function samples(tab) {
  const selector = `:is(${front}) :is(${colored}):not(${leftOut})`
  const shares = [0.3, 0.35, 0.4, 0.45, 0.5, 0.55, 0.6, 0.65, 0.7]
  const grids = await tab.look(colorGrids, selector, shares)
  return grids.filter(grid => grid.isVisible)
}

// A mode may add a border that moves a picture a little, so this goes by its main colors. They only
// have to be near, since high contrast takes the sheet's faint shadow off the colors under it.
function missingColors(expected, shown) {
  const missing = expected.flatMap(({ name, colors }, at) => colors
    .filter(color => colors.filter(other => isNear(other, color)).length >= colors.length / 10)
    .filter(color => !shown[at].colors.some(other => isNear(other, color)))
    .map(color => `${color} in ${name}`))
  return [...new Set(missing)]
}

function wordsInOwnColors() {
  const probe = document.body.appendChild(document.createElement("p"))
  probe.style.forcedColorAdjust = "none"
  const names = ["CanvasText", "ButtonText", "GrayText", "HighlightText", "LinkText"]
  const systemColors = names.map(name => {
    probe.style.color = name
    return getComputedStyle(probe).color
  })

  probe.remove()
  return [...document.querySelectorAll(".game *")]
    .filter(element => [...element.childNodes].some(node => node instanceof Text && node.data))
    .filter(element => !systemColors.includes(getComputedStyle(element).color))
    .map(element => element.textContent)
}

// The ground of a can that's picked has to differ from that of any can that isn't.
function picksThatDontShow(colorAt) {
  const grounds = isPicked => [...document.querySelectorAll(`.cans [aria-pressed=${isPicked}]`)]
    .map(can => can.getBoundingClientRect())
    .map(box => colorAt(box.x + 4, box.y + box.height / 2).join(" "))
  if (document.querySelector(":modal")) return []
  return grounds(true).filter(one => grounds(false).includes(one))
}

await withBrowser(async browser => {
  const tab = await browser.openTab()
  await setMode(tab, ordinary)
  await tour(tab, async () => {
    const expected = await samples(tab)
    ok(expected.length >= 2)
    for (const mode of [automaticDark, ...highContrasts]) {
      console.log(`  in ${mode.name}`)
      await setMode(tab, mode)
      await expectSoon(async () => missingColors(expected, await samples(tab)), [])
      if (!mode.isForced) continue
      const words = ":modal *, .game:not(:has(:modal)) :is(.cans button, :not(:disabled))"
      await expectSoon(() => tab.look(unreadableWords, words), [])
      await expectSoon(() => tab.run(wordsInOwnColors), [])
      await expectSoon(() => tab.look(picksThatDontShow), [])
    }

    await setMode(tab, ordinary)
  })
})
