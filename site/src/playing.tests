// Opening the page, reading it and making moves on it, which the page tests share.
import json
import test_tabs { BrowserTab, TestFile, css, open_blank_tab, wait }
import ./rules/samples { add_windfall }
import ./rules/shop { Shop }

pub const mesmo = "The Great Mesmo"
pub const snails = "The Snail Club"
pub const lolly = "Lolly's Sweets"
pub const suds = "Suds Launderette"

pub fn open_saved(text: Str) -> BrowserTab {
  tab = open_blank_tab()
  tab.store(:local, "shop", text)
  tab.visit("/")
  tab
}

pub fn open_shop(shop: Shop) -> BrowserTab { open_saved(json.encode(shop)) }

// The first day, but with `windfall` more in the till.
pub fn open_with_windfall(windfall: Int) -> BrowserTab {
  var shop = Shop(1)
  add_windfall(edit shop, windfall)
  open_shop(shop)
}

pub fn saved_shop(tab: BrowserTab) -> Shop { json.decode<Shop>(tab.stored(:local, "shop") else "") }

// The day, the till and the stars.
pub fn standing(tab: BrowserTab) -> List<Text> { tab.texts(css("#day, #cash, #stars")) }

pub fn star_change(tab: BrowserTab) -> Text { tab.texts(css("#star-change"))[0] }

pub fn bill(tab: BrowserTab) -> List<Text> { tab.texts(css("#bill dd")) }

pub fn click_each(tab: BrowserTab, buttons: [Str]) {
  for button in buttons { tab.click(button) }
}

pub fn accept(tab: BrowserTab, clients: [Str]) {
  for client in clients { tab.click("Accept {client}") }
}

// Puts these clients' offers on the sheet, and presses these cans.
pub fn plan(tab: BrowserTab, clients: [Str], inks: [Str]) {
  for client in clients {
    tab.click("Accept {client}")
    tab.click("Put on sheet: {client}")
  }

  for ink in inks { tab.click(css(".cans button", text: ink)) }
}

pub fn save_print(tab: BrowserTab) -> TestFile {
  earlier = tab.downloads().size
  tab.click("Save the print")

  // Chromium makes the PNG in real time, while the test's clock only pretends to wait. So this
  // waits for as long as the test's own limit allows.
  while tab.downloads().size == earlier { wait(100ms) }
  expect tab.downloads().size == earlier + 1
  tab.downloads()[earlier]
}

pub fn close_early(tab: BrowserTab) { click_each(tab, ["Close early", "Close the shop"]) }

pub fn start_over(tab: BrowserTab) {
  click_each(tab, ["How to play", "Start a new shop", "Start over"])
}

// Makes moves in another tab, and saves them before this one has had time to hear of it.
pub fn behind_its_back(tab: BrowserTab, moves: fn(BrowserTab)) {
  other = open_blank_tab(browser: "other")
  other.store(:local, "shop", tab.stored(:local, "shop"))
  other.visit("/")
  moves(other)
  tab.store(:local, "shop", other.stored(:local, "shop"), is_heard: false)
}
