// Resetting a browser's graphics.
import { ok } from "node:assert"
import { expectSoon } from "./chromium.mjs"
import { colorGrids, isNear } from "./pixels.mjs"

// These have canvases drawn by a GPU that's made in software, which is kept however often it fails.
export const gpuFlags = [
  "--use-angle=swiftshader",
  "--enable-unsafe-swiftshader",
  "--ignore-gpu-blocklist",
  "--enable-gpu-rasterization",
  "--disable-gpu-process-crash-limit",
]

const pictures = tab => tab.look(colorGrids, "canvas", [0.2, 0.3, 0.4, 0.5, 0.6, 0.7, 0.8])

export async function expectPicturesToSurviveReset(browser, tab) {
  const before = await pictures(tab)
  ok(before.length > 0)
  await tab.run(watchForLoss)
  await browser.send("Browser.crashGpuProcess")

  // Otherwise this would pass on a browser that had lost nothing.
  await expectSoon(() => tab.run(() => window.lostPictures.size), before.length)
  await expectSoon(async () => changedPictures(before, await pictures(tab)), [])
}

// A few points fall on the edge of a stripe, which a new GPU process may smooth another way.
function changedPictures(before, after) {
  const shareKept = (colors, now) =>
    colors.filter((color, point) => isNear(color, now[point])).length / colors.length
  return before
    .filter(({ colors }, at) => shareKept(colors, after[at].colors) < 0.8)
    .map(({ name }) => name)
}

function watchForLoss() {
  window.lostPictures = new Set()
  for (const canvas of document.querySelectorAll("canvas")) {
    canvas.addEventListener("contextlost", () => window.lostPictures.add(canvas), { once: true })
  }
}
