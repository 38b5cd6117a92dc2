// A run of five inks, wherever it's drawn. The colors that are expected here were worked out
// separately, from the formula in README.md.
import test_tabs { BrowserTab, wait }
import ./pixels { expect_stripes }
import ./playing { click_each, mesmo, open_shop, plan }
import ./rules/color { rgb }
import ./rules/job { Job }
import ./rules/samples { mesmo_job, stocked_shop }

with test_tabs

const five_inks: List<Text> = ["Aqua", "Peach", "Lilac", "Yellow", "Pink"]

// All five inks, the first four, and the fifth alone.
const finished: List<(Int, Int, Int)> = [(165, 50, 35), (148, 131, 14), (255, 84, 168)]

// The client asks for colors that are a little off, so a picture of the order wouldn't pass.
fn open_with_five_inks(is_twin: Bool = false) -> BrowserTab {
  colors = [rgb(159, 45, 30), rgb(154, 137, 22), rgb(248, 92, 174)].list()
  var shop = stocked_shop([Job { ..mesmo_job, colors }])
  if is_twin { expect shop.buy_twin_press() }
  tab = open_shop(shop)
  plan(tab, [mesmo], five_inks.map(ink => ink[..]))
  tab
}

test "five inks make the same colors on the sheet, off the press and on the wall" {
  set_time_limit(2m)
  tab = open_with_five_inks()
  tab.set_reduced_motion(true)
  expect_stripes(tab, "#sheet", (0.1, 0.45), finished)
  tab.click("Run the press")
  expect_stripes(tab, "#printed", (0.1, 0.45), finished)
  click_each(tab, ["Open for day 2", "Wall"])
  expect_stripes(tab, ".wall canvas", (0.1, 0.9), finished)
  tab.click("{mesmo}, ordered on day 1")
  expect_stripes(tab, "#poster", (0.1, 0.9), finished)
  expect_stripes(tab, "#disc", (0.15, 0.85), finished)
}

test "the twin press lays five inks two at a time, and the last alone" {
  set_time_limit(2m)
  tab = open_with_five_inks(is_twin: true)
  tab.click("Run the press")
  expect tab.is_visible("Pass 1 of 3: Aqua + Peach")
  wait(1200ms)
  expect tab.is_visible("Pass 2 of 3: Lilac + Yellow")
  expect_stripes(tab, "#printed", (0.1, 0.45), [(142, 173, 148), (255, 255, 255)])
  wait(1100ms)
  expect tab.is_visible("Pass 3 of 3: Pink")
  expect_stripes(tab, "#printed", (0.1, 0.45), [(148, 131, 14), (255, 255, 255)])
  wait(1100ms)
  expect_stripes(tab, "#printed", (0.1, 0.45), finished)
}
