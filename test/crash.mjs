#!/usr/bin/env node
// Kills the browser two seconds after a move, and opens it again.
import { deepStrictEqual } from "node:assert"
import { setTimeout as sleep } from "node:timers/promises"
import { expectSoon, withBrowser } from "./support/chromium.mjs"
import { layOutFirstSheet, standing } from "./support/playing.mjs"

async function crashAndReopen(browser, onOpening) {
  await sleep(2000)
  await browser.crash()
  return browser.openTab(onOpening)
}

await withBrowser(async browser => {
  let tab = await browser.openTab()
  await layOutFirstSheet(tab)
  await tab.click("Run the press", "Skip", "Open for day 2", "Supplier", "Buy Aqua for $90")
  await tab.click("Press room")
  for (let day = 2; day < 9; day++) {
    await sleep(4000)
    await tab.click("Close early", "Close the shop")
  }

  tab = await crashAndReopen(browser)
  await expectSoon(() => standing(tab), ["9", "$64", "★ 4"])
  deepStrictEqual(await tab.texts(".cans button"), ["Yellow", "Pink", "Blue", "Aqua"])
  await tab.click("Wall")
  await expectSoon(async () => (await tab.texts(".wall li")).length, 2)

  await tab.click("How to play", "Start a new shop", "Start over")
  tab = await crashAndReopen(browser)
  await expectSoon(() => standing(tab), ["1", "$60", "★ 0"])
  await tab.click("Wall")
  await expectSoon(async () => (await tab.texts(".wall li")).length, 0)
})

// Presses a button on the first screen that's drawn, before the page can have read its backup.
function acceptAtOnce() {
  new MutationObserver((_, observer) => {
    const button = document.querySelector("#counter button")
    if (!button) return
    observer.disconnect()
    button.click()
  }).observe(document, { childList: true, subtree: true })
}

await withBrowser(async browser => {
  let tab = await browser.openTab()
  await tab.click("Close early", "Close the shop")
  for (let crashes = 0; crashes < 2; crashes++) {
    tab = await crashAndReopen(browser, acceptAtOnce)
    await expectSoon(() => standing(tab), ["2", "$60", "★ 0"])
  }
})
