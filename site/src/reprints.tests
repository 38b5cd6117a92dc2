// Keeping and breaking the standing orders of Mesmo and Lolly's, which are for days 4, 6 and 8.
import test_tabs { BrowserTab, css }
import ./playing {
  behind_its_back, bill, click_each, close_early, lolly, mesmo, open_shop, plan, standing,
  star_change,
}
import ./rules/samples { close_until, courted_shop, print_jobs, reprints, sign_all }

with test_tabs

// Lolly's is only satisfied on day 4, and both are delighted on day 6.
fn open_on(day: Int) -> BrowserTab {
  var shop = courted_shop()
  sign_all(edit shop)
  for earlier in 4..day by 2 {
    close_until(edit shop, earlier)
    print_jobs(
      edit shop,
      reprints(shop),
      if earlier == 4 { [:pink, :yellow, :blue] } else { [:yellow, :pink, :blue] },
    )
  }

  close_until(edit shop, day)
  open_shop(shop)
}

fn plan_reprints(tab: BrowserTab, clients: [Str], inks: [Str]) {
  for client in clients { tab.click("Put on sheet: {client}") }
  plan(tab, [], inks)
}

test "reprints join the docket, and are printed as any other job is" {
  set_time_limit(2m)
  tab = open_on(4)
  expect tab.count(css("#counter .job")) == 4 and tab.texts(css("#places")) == ["2 of 6"]
  expect tab.texts(css("#docket :is(.terms, .ink-name, .reprint)")) == [
    "Banner, due today", "Yellow", "Blue", "Reprint 1 of 3",
    "Broadsheet, due today", "Yellow", "Pink", "Reprint 1 of 3",
  ]
  expect tab.has_text(css("#docket li:first-child .hint"), "Try")
  expect not tab.is_visible("Hand back {mesmo}") and not tab.is_visible("Hand back {lolly}")

  plan_reprints(tab, [mesmo, lolly], ["Pink", "Yellow", "Blue"])
  expect tab.texts(css("#docket :is(.stamp, .gap)"))
    == ["Delighted", "0.0", "0.0", "0.0", "Satisfied", "0.0", "0.0", "4.2", "0.0"]
  expect bill(tab) == ["−$15", "−$30", "−$54", "$170", "$71"]
  expect star_change(tab) == "+3 ★"
  click_each(tab, ["Run the press", "Skip", "Open for day 5"])
  expect standing(tab) == ["5", "$225", "★ 7"] and tab.count(css("#proposals")) == 0
  expect tab.texts(css("#diary .day")) == ["6", "8", "6", "8"]
  tab.click("Wall")
  expect tab.count(css(".wall canvas")) == 4 and tab.is_visible("{mesmo}, reprinted on day 4")
}

test "the preview, the delivery and the books show the bonuses apart from fees and tips" {
  set_time_limit(2m)
  tab = open_on(8)
  plan_reprints(tab, [mesmo, lolly], ["Yellow", "Pink", "Blue"])
  expect tab.texts(css("#docket .gap")) == List.filled(7, "0.0")
  figures: List<Text> = ["−$15", "−$30", "−$54", "$193", "$310", "$404"]
  expect bill(tab) == figures
  tab.click("Run the press")
  tab.click("Skip")
  expect tab.texts(css("dialog dd")) == figures
  expect tab.texts(css(".paid, .ending")) == [
    "$60 + $15 tip",
    "The standing order is complete, with a $120 bonus.",
    "$95 + $23 tip",
    "The standing order is complete, with a $190 bonus.",
  ]
  tab.click("Open for day 9")
  expect standing(tab) == ["9", "$723", "★ 15"] and tab.texts(css("#places")) == ["0 of 6"]
  expect tab.count(css("#diary .job, #proposals")) == 0
  tab.click("Books")
  expect tab.texts(css("tbody tr:first-child td"))[2..] == figures
  expect tab.has_text(css("th:nth-last-child(2)"), "Bonuses")
}

test "two tabs that print the last reprints get the bonuses once" {
  set_time_limit(2m)
  tab = open_on(8)
  plan_reprints(tab, [mesmo, lolly], ["Yellow", "Pink", "Blue"])
  behind_its_back(tab, other => other.click("Run the press"))
  tab.click("Run the press")
  expect standing(tab) == ["9", "$723", "★ 15"] and tab.count(css("dialog")) == 0
}

const will_end = "Their standing order will end, with no bonus."

fn expect_only_lolly_comes_back(tab: BrowserTab) {
  tab.click("Open for day 7")
  close_early(tab)
  expect tab.texts(css("#docket h3 span, .reprint")) == [lolly, "$95", "Reprint 3 of 3"]
  expect tab.texts(css("#diary .day")) == ["8"] and tab.count(css(".shared")) == 0
}

test "a reprint that's left off the sheet ends its order, after a warning" {
  set_time_limit(2m)
  tab = open_on(6)
  plan_reprints(tab, [lolly], ["Yellow", "Pink"])
  expect star_change(tab) == "−1 ★"
  tab.click("Run the press")
  expect tab.is_visible(
    "The reprint for {mesmo} is due today, and missing it costs 3 stars. {will_end}"
  )
  click_each(tab, ["Print anyway", "Skip"])
  expect standing(tab) == ["7", "$272", "★ 6"] and tab.texts(css("#news")) == ["You lost 1 star."]
  expect_only_lolly_comes_back(tab)
}

test "a reprint that's rejected ends its order, after a warning" {
  set_time_limit(2m)
  tab = open_on(6)
  plan_reprints(tab, [mesmo, lolly], ["Blue", "Yellow", "Pink"])
  expect tab.texts(css("#docket .job:first-child .gap")) == ["0.0", "5.1", "0.0"]
  expect star_change(tab) == "−2 ★"
  tab.click("Run the press")
  expect tab.is_visible(
    "{mesmo} will reject these colors, and won't pay. That costs 4 stars. {will_end}"
  )
  click_each(tab, ["Print anyway", "Skip"])
  expect standing(tab) == ["7", "$262", "★ 5"]
  expect tab.texts(css(".ending")) == ["The standing order has ended, with no bonus."]
  expect_only_lolly_comes_back(tab)
}

test "closing early on the reprints' day ends both orders, after a warning" {
  tab = open_on(6)
  plan_reprints(tab, [mesmo], ["Yellow", "Blue"])
  tab.click("Close early")
  for client in [mesmo, lolly] {
    expect tab.has_text(
      css("dialog"),
      "The reprint for {client} is due today, and missing it costs 3 stars. {will_end}",
    )
  }

  tab.click("Close the shop")
  expect standing(tab) == ["7", "$225", "★ 1"] and tab.texts(css("#places")) == ["0 of 6"]
}
