#!/usr/bin/env node
// The backup keeps the moves that local storage had no room for. A page test can only fill both.
import { setTimeout as sleep } from "node:timers/promises"
import { expectSoon, withBrowser } from "./support/chromium.mjs"
import { lolly, mesmo, standing } from "./support/playing.mjs"

function fillLocalStorage() {
  for (let size = 2 ** 23; size >= 1; size /= 2) {
    try {
      localStorage.filler = (localStorage.filler ?? "") + "x".repeat(size)
    } catch (error) {
      if (error.name !== "QuotaExceededError") throw error
    }
  }
}

// The old page is wiped first, so that it can't be mistaken for the new one.
async function reload(tab) {
  await tab.run(() => document.body.replaceChildren())
  await tab.send("Page.reload")
}

await withBrowser(async browser => {
  const tab = await browser.openTab()
  await tab.click(`Accept ${mesmo}`)
  await tab.run(fillLocalStorage)
  await tab.click(`Put on sheet: ${mesmo}`, `Accept ${lolly}`, `Put on sheet: ${lolly}`)
  await tab.click("Yellow", "Pink", "Blue", "Run the press")
  const notice = "Your changes couldn't be saved on this device."
  await expectSoon(async () => (await tab.texts("body"))[0].includes(notice), true)

  await sleep(2000)
  await reload(tab)
  await expectSoon(() => standing(tab), ["2", "$154", "★ 4"])

  await tab.run(() => localStorage.removeItem("filler"))
  await tab.click("Close early", "Close the shop")
  await expectSoon(() => standing(tab), ["3", "$154", "★ 4"])
  await reload(tab)
  await expectSoon(() => standing(tab), ["3", "$154", "★ 4"])
})
