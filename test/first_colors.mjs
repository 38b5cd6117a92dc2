#!/usr/bin/env node
// The first sheet's colors, as the screen shows them in each display mode.
import { expectSoon, withBrowser } from "./support/chromium.mjs"
import { automaticDark, highContrasts, setMode, unreadableWords } from "./support/modes.mjs"
import { layOutFirstSheet } from "./support/playing.mjs"

const white = [255, 255, 255], yellow = [255, 226, 20], pink = [255, 84, 168], blue = [20, 150, 224]
const overprints = [[255, 76, 38], [20, 136, 51], [20, 66, 160], [20, 62, 64]]

// This reads below the middle, since the sheet's shadow just reaches the colors that are under it.
function colorsOf(colorAt, selector) {
  return [...document.querySelectorAll(selector)]
    .map(element => element.getBoundingClientRect())
    .map(box => colorAt(box.x + box.width / 2, box.y + box.height * 0.75))
}

for (const mode of [automaticDark, ...highContrasts]) {
  console.log(mode.name)
  await withBrowser(async browser => {
    const tab = await browser.openTab()
    const expectShown = (selector, colors) =>
      expectSoon(async () => (await tab.look(colorsOf, selector)).sort(), colors.toSorted())

    await setMode(tab, mode)
    await layOutFirstSheet(tab)
    await expectShown("#docket .job:first-child li:first-child .wanted", [[250, 214, 44]])
    await expectShown("#docket .job:first-child li:first-child .printed", [yellow])
    await expectShown("#docket .job:last-child li:last-child .half", [white, white])
    await expectShown(".layer .drop", [yellow, pink, blue])
    await expectShown(".chip", [white, yellow, pink, blue, ...overprints])
    await expectSoon(() => tab.look(unreadableWords, ".cans button"), [])
    await tab.click("Supplier")
    await expectShown("#aqua .mix", [[120, 206, 51], [120, 100, 161], [27, 149, 203]])
  })
}
