// Spending the profits.
import test_tabs { BrowserTab, css, open_tab }
import ./pixels { expect_stripes }
import ./playing {
  behind_its_back, bill, click_each, mesmo, open_with_windfall, plan, snails, standing, suds,
}

with test_tabs

test "the supplier says what's out of reach, and which ink a client is waiting for" {
  tab = open_tab("/")
  tab.click("Supplier")
  expect tab.is_disabled("Buy Aqua for $90") and tab.is_disabled("Buy the twin press for $320")
  expect tab.texts(css("#aqua .badge, #aqua .muted")) == ["Wanted for 1 job", "$30 short"]
  expect tab.count(css(".badge")) == 1
  aqua_over_yellow = tab.attribute(css("#aqua .mix:first-child"), "style") else ""
  expect aqua_over_yellow.contains("120, 206, 51")
}

test "a new can is paid for once, and brings a job within reach" {
  tab = open_with_windfall(140)
  tab.click("Supplier")
  tab.double_click("Buy Aqua for $90")
  expect standing(tab)[1] == "$110" and tab.has_text(css("#aqua"), "Yours")
  tab.click("Press room")
  expect tab.count(css(".hint.bad")) == 0
  plan(tab, [suds], ["Pink", "Aqua"])
  expect tab.texts(css("#docket .gap")) == ["3.3", "2.8", "7.4"]
    and tab.texts(css("#docket .stamp")) == ["Satisfied"]
}

test "a can may take the till's last dollar" {
  tab = open_with_windfall(30)
  click_each(tab, ["Supplier", "Buy Aqua for $90"])
  expect standing(tab)[1] == "$0" and tab.has_text(css("#aqua"), "Yours")
}

test "two tabs can't spend the same money" {
  tab = open_with_windfall(100)
  tab.click("Supplier")
  behind_its_back(tab, other => click_each(other, ["Supplier", "Buy Orange for $120"]))
  tab.click("Buy Aqua for $90")
  expect standing(tab)[1] == "$40" and tab.has_text(css("#orange"), "Yours")
  expect tab.is_disabled("Buy Aqua for $90")
}

fn buy_twin_press(tab: BrowserTab) {
  click_each(tab, ["Supplier", "Buy the twin press for $320", "Press room"])
}

test "the twin press prints two inks in a pass, and keeps both overnight" {
  tab = open_with_windfall(400)
  buy_twin_press(tab)
  plan(tab, [mesmo], ["Yellow", "Blue", "Pink"])
  expect tab.texts(css(".turn")) == ["1A", "1B", "2A"]
  expect bill(tab) == ["−$15", "−$20", "−$54", "$75", "−$14"]
  tab.click("Run the press")
  expect tab.is_visible("Pass 1 of 2: Yellow + Blue") and standing(tab)[1] == "$126"
  tab.press("escape")
  expect tab.is_visible("Drum A holds Pink, B Blue")
  plan(tab, [], ["Pink", "Blue"])
  expect tab.texts(css(".wash")) == ["no wash", "no wash"]
}

test "the twin press prints from the drums that hold the inks, in the order that was chosen" {
  set_time_limit(2m)
  tab = open_with_windfall(400)
  buy_twin_press(tab)
  tab.click("Accept {snails}")
  plan(tab, [mesmo], ["Yellow", "Blue"])
  click_each(tab, ["Run the press", "Skip", "Open for day 2", "Put on sheet: {snails}"])
  plan(tab, [], ["Blue"])
  expect tab.texts(css(".turn, .wash")) == ["1B", "no wash"]
  expect bill(tab) == ["−$15", "−$10", "$0", "$0", "−$25"]
  plan(tab, [], ["Yellow"])
  expect tab.texts(css(".turn, .wash")) == ["1B", "no wash", "1A", "no wash"]
  expect bill(tab) == ["−$15", "−$10", "$0", "$36", "$11"]
  expect standing(tab)[1] == "$154"
  tab.click("Run the press")
  expect tab.is_visible("Pass 1 of 1: Blue + Yellow") and standing(tab)[1] == "$165"
  tab.click("Skip")
  expect_stripes(tab, "#printed", (0.05, 0.24), [(58, 148, 18), (255, 255, 255)])
  tab.click("Open for day 3")
  expect tab.is_visible("Drum A holds Yellow, B Blue")
}

test "the ink that's on the drum still saves a wash after the twin press is bought" {
  tab = open_with_windfall(400)
  plan(tab, [mesmo], ["Yellow", "Blue"])
  tab.click("Run the press")
  tab.press("escape")
  buy_twin_press(tab)
  expect tab.is_visible("Drum A holds Blue, B nothing")
  plan(tab, [], ["Blue", "Pink"])
  expect tab.texts(css(".wash")) == ["no wash", "wash first"]
  expect bill(tab) == ["−$15", "−$10", "−$18", "$0", "−$43"]
}

test "with five inks in a run, the other cans wait" {
  tab = open_with_windfall(400)
  tab.click("Supplier")
  for can in ["Aqua for $90", "Orange for $120", "Violet for $160"] { tab.click("Buy {can}") }
  tab.click("Press room")
  plan(tab, [], ["Yellow", "Pink", "Blue", "Aqua", "Orange"])
  expect tab.texts(css(".cans :disabled")) == ["Violet"]
    and tab.is_visible("This run makes 32 colors")
}

test "the help's advice saves a wash on every drum of either press" {
  set_time_limit(2m)
  (is_twin, inks) = (each(false, true), each(2, 3))
  tab = open_with_windfall(400)
  if is_twin { buy_twin_press(tab) }
  run = ["Yellow", "Blue", "Pink"][..inks]
  plan(tab, [mesmo], run)
  click_each(tab, ["Run the press", "Skip", "Open for day 2", "How to play"])
  expect tab.has_text(
    css(".rules"),
    "Each drum keeps its last ink. An ink that's on a drum when its pass begins stays there, and needs no wash. On the twin press, the pass's other inks take the drums that remain, A first.",
  )
  tab.click("Back to work")

  drums = if is_twin { 2 } else { 1 }
  var held = List.filled(drums, run[0])
  for at, ink in run { held[at % drums] = ink }
  plan(tab, [], held)
  expect tab.texts(css(".wash")) == List.filled(drums, "no wash")
  if is_twin {
    tab.click("Print {held[1]} earlier")
    expect tab.texts(css(".turn, .wash")) == ["1B", "no wash", "1A", "no wash"]
  }
}
