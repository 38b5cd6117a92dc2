// A visit to every room and dialog that shows a color or a picture.
import { expectSoon } from "./chromium.mjs"
import { layOutFirstSheet, lolly, mesmo, standing } from "./playing.mjs"

// Calls `inspect` on each screen, while nothing on it is moving.
export async function tour(tab, inspect) {
  async function stopAt(name) {
    console.log(name)
    await tab.run(stopAnimations)
    await inspect()
  }

  // All of each room fits in this window.
  await tab.resize(1366, 1100)
  await expectSoon(() => standing(tab), ["1", "$60", "★ 0"])
  await stopAt("a new shop")
  await layOutFirstSheet(tab)
  await stopAt("the first sheet")
  await tab.run(fixSeedAndAddWindfall)
  await tab.send("Page.reload")
  await expectSoon(() => standing(tab), ["1", "$1,060", "★ 0"])
  await tab.run(stopLongTimers)
  await tab.click("Run the press")
  await expectSoon(() => tab.texts("dialog h2"), ["Pass 1 of 3: Yellow"])
  await stopAt("a pass")
  await tab.click("Skip")
  await stopAt("the results")
  await tab.click("Open for day 2", "Supplier")
  await tab.click("Buy Aqua for $90", "Buy Midnight for $230", "Buy Peach for $260")
  await stopAt("the supplier")
  await tab.click("Press room", `Sign with ${lolly}`, "Midnight", "Peach", "Aqua", "Pink", "Yellow")
  await stopAt("a proposal, the diary and a run of five inks")
  await tab.click("Wall")
  await stopAt("the wall")
  await tab.click(`${mesmo}, ordered on day 1`)
  await stopAt("a poster")
}

// A pass is held half way across the sheet.
async function stopAnimations() {
  await new Promise(resolve => requestAnimationFrame(() => requestAnimationFrame(resolve)))
  for (const animation of document.getAnimations()) {
    const target = animation.effect.target
    const isEndless = animation.effect.getTiming().iterations === Infinity
    if (isEndless || target.matches(".wet, .drums")) {
      animation.pause()
      animation.currentTime = 500
    } else {
      animation.finish()
    }
  }
}

// This keeps the next pass from starting.
function stopLongTimers() {
  const setTimeout = window.setTimeout
  window.setTimeout = (run, delay, ...args) => delay > 500 ? 0 : setTimeout(run, delay, ...args)
}

// Day 2 then has the same offers each time, and there's money for more cans.
function fixSeedAndAddWindfall() {
  const shop = JSON.parse(localStorage.shop)
  shop.seed = 1
  shop.books.cash += 1000
  const bill = { sheets: 0, passes: 0, washes: 0 }
  shop.books.runs.push({ day: 0, posters: 0, takings: 1000, bill })
  localStorage.shop = JSON.stringify(shop)
}
