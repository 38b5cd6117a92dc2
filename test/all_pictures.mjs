#!/usr/bin/env node
// Every picture, in every room and dialog, comes back after the graphics are reset.
import { withBrowser } from "./support/chromium.mjs"
import { expectPicturesToSurviveReset, gpuFlags } from "./support/graphics.mjs"
import { tour } from "./support/tour.mjs"

await withBrowser(async browser => {
  const tab = await browser.openTab()
  await tour(tab, () => expectPicturesToSurviveReset(browser, tab))
}, gpuFlags)
