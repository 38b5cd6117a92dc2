#!/usr/bin/env node
// Ends the browser's GPU process, as a driver's fault would, with the first sheet in view.
import { withBrowser } from "./support/chromium.mjs"
import { expectPicturesToSurviveReset, gpuFlags } from "./support/graphics.mjs"
import { layOutFirstSheet } from "./support/playing.mjs"

// A second fault, just as the browser recovers, loses what's painted then and brings no more
// events. A real one is too hard to time.
function dropNextPaintings() {
  for (const canvas of document.querySelectorAll("canvas")) {
    const wipe = () => setTimeout(() => canvas.getContext("2d").reset())
    canvas.addEventListener("contextrestored", wipe, { once: true })
  }
}

await withBrowser(async browser => {
  const tab = await browser.openTab()
  await tab.resize(1366, 1100)
  await layOutFirstSheet(tab)
  for (let resets = 0; resets < 2; resets++) await expectPicturesToSurviveReset(browser, tab)
  await tab.run(dropNextPaintings)
  await expectPicturesToSurviveReset(browser, tab)
}, gpuFlags)
