// Steps that the page tests share.
import json
import test_tabs { BrowserTab, TestColor, TestFile, css, open_blank_tab, wait }
import ./png { Png }
import ./rules/samples { add_windfall }
import ./rules/shop { Shop }

pub const mesmo = "The Great Mesmo"
pub const snails = "The Snail Club"
pub const lolly = "Lolly's Sweets"
pub const suds = "Suds Launderette"

// The day, the till and the stars.
pub fn standing(tab: BrowserTab) -> List<Text> { tab.texts(css("#day, #cash, #stars")) }

pub fn star_change(tab: BrowserTab) -> Text { tab.texts(css("#star-change"))[0] }

pub fn plan(tab: BrowserTab, clients: [Str], inks: [Str]) {
  for client in clients {
    tab.click("Accept {client}")
    tab.click("Put on sheet: {client}")
  }

  for ink in inks { tab.click(css(".cans button", text: ink)) }
}

// Reads a line across a canvas, between two shares of its width and a share of the way down. Each
// of the colors has to be on it, and nearly nothing else, since only a stripe's edge is blended.
pub fn expect_stripes(
  tab: BrowserTab,
  selector: Str,
  span: (F64, F64),
  colors: [(Int, Int, Int)],
  down: F64 = 0.2,
) {
  box = tab.bounding_box(css(selector))
  pixels = List.filled_by(40, at => {
    tab.color_at(
      css(selector),
      box.width * (span.0 + (span.1 - span.0) * F64(at) / 40.0),
      box.height * down,
    )
  })

  expect_only(pixels, colors)
}

// The same, for a line across a saved picture.
pub fn expect_saved_stripes(png: Png, colors: [(Int, Int, Int)]) {
  pixels = List.filled_by(40, at => png.color_at(png.width * (5 + at) / 50, png.height / 5))
  expect pixels.all(pixel => pixel.a == 255)
  expect_only(pixels, colors)
}

fn expect_only(pixels: [TestColor], colors: [(Int, Int, Int)]) {
  for color in colors { expect pixels.count(pixel => is_near(pixel, color)) >= 3 }
  expect pixels.count(pixel => colors.any(color => is_near(pixel, color))) >= 30
}

// A canvas rounds each of its two steps for an ink, where the rules round once.
pub fn is_near(pixel: TestColor, color: (Int, Int, Int)) -> Bool {
  [pixel.r - color.0, pixel.g - color.1, pixel.b - color.2].all(error => error.abs() <= 2)
}

pub fn expect_swatches(tab: BrowserTab, selector: Str, colors: [Str]) {
  expect tab.count(css(selector)) == colors.size
  for color in colors { expect tab.count(css("{selector}[style*='({color})']")) == 1 }
}

pub fn save_print(tab: BrowserTab) -> TestFile {
  earlier = tab.downloads().size
  tab.click("Save the print")

  // Chromium makes the PNG in real time, while the test's clock only pretends to wait. So this
  // waits for as long as the test's own limit allows.
  while tab.downloads().size == earlier { wait(100ms) }
  expect tab.downloads().size == earlier + 1
  tab.downloads()[earlier]
}

pub fn close_early(tab: BrowserTab) {
  tab.click("Close early")
  tab.click("Close the shop")
}

// Makes moves in another tab, and saves them before this one has had time to hear of it.
pub fn behind_its_back(tab: BrowserTab, moves: fn(BrowserTab)) {
  other = open_blank_tab(browser: "other")
  other.store(:local, "shop", tab.stored(:local, "shop"))
  other.visit("/")
  moves(other)
  tab.store(:local, "shop", other.stored(:local, "shop"), is_heard: false)
}

pub fn open_saved(text: Str) -> BrowserTab {
  tab = open_blank_tab()
  tab.store(:local, "shop", text)
  tab.visit("/")
  tab
}

// The first day, but with `windfall` more in the till.
pub fn open_with_windfall(windfall: Int) -> BrowserTab {
  var shop = Shop(1)
  add_windfall(edit shop, windfall)
  open_saved(json.encode(shop))
}
