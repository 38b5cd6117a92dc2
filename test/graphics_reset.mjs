#!/usr/bin/env node
// Ends the browser's GPU process, as a driver's fault would, with the first sheet in view.
import { withBrowser } from "./support/chromium.mjs"
import { expectPicturesToSurviveReset, gpuFlags } from "./support/graphics.mjs"
import { layOutFirstSheet } from "./support/playing.mjs"

await withBrowser(async browser => {
  const tab = await browser.openTab()
  await tab.resize(1366, 1100)
  await layOutFirstSheet(tab)
  for (let resets = 0; resets < 2; resets++) await expectPicturesToSurviveReset(browser, tab)
}, gpuFlags)
