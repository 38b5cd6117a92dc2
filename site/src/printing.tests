// Paying for a run, and ending the day.
import test_tabs { css, open_tab }
import ./playing {
  accept, behind_its_back, bill, click_each, close_early, lolly, mesmo, open_shop, plan, snails,
  standing, star_change, start_over, suds,
}
import ./rules/offers { opening_offers }
import ./rules/samples { stocked_shop }

with test_tabs

test "three jobs share one bill, and the till moves by the profit that was previewed" {
  tab = open_tab("/")
  plan(tab, [mesmo, snails, lolly], ["Blue", "Yellow", "Pink"])
  expect tab.texts(css("#bill small")) == ["1 × $15", "3 × $10", "3 × $18", "3 of 3 paying"]

  // The fees are $60, $36 and $95, and the last earns a tip of $23.
  expect bill(tab) == ["−$15", "−$30", "−$54", "$214", "$115"]
  tab.double_click("Run the press")
  expect standing(tab) == ["2", "$175", "★ 4"]
  tab.reload()
  expect standing(tab) == ["2", "$175", "★ 4"] and tab.count(css("#docket .job")) == 0
}

test "the ink that's left on the drum needs no wash if it goes first" {
  tab = open_tab("/")
  plan(tab, [mesmo], ["Yellow", "Blue"])
  tab.click("Run the press")
  tab.reload()
  expect tab.is_visible("The drum holds Blue")
  plan(tab, [], ["Pink", "Blue"])
  expect bill(tab)[2] == "−$36"
  tab.click("Print Blue earlier")
  expect tab.texts(css(".wash")) == ["no wash", "wash first"] and bill(tab)[2] == "−$18"
}

test "the press says why it can't run" {
  tab = open_tab("/")
  expect tab.is_disabled("Run the press") and tab.is_visible("Put a job on the sheet first.")
  plan(tab, [suds], [])
  expect tab.is_disabled("Run the press") and tab.is_visible("Pick at least one ink.")
  plan(tab, [], ["Yellow", "Blue"])
  expect tab.is_disabled("Run the press") and bill(tab)[4] == "−$71"
  expect tab.is_visible("The till and the fees together won't cover this run.")
}

test "a run that will be rejected asks first, and the client who rejects it pays nothing" {
  tab = open_tab("/")
  plan(tab, [mesmo, snails], ["Yellow", "Blue"])
  tab.click("Run the press")
  expect tab.is_visible("The Snail Club will reject these colors, and won't pay.")
  tab.click("Go back")
  expect standing(tab) == ["1", "$60", "★ 0"]
  tab.click("Run the press")
  tab.click("Print anyway")
  expect standing(tab) == ["2", "$64", "★ 0"]
}

test "a run that another tab changes during the question isn't printed" {
  tab = open_tab("/")
  plan(tab, [mesmo, snails], ["Yellow", "Blue"])
  tab.click("Run the press")
  other = open_tab("/")
  other.click("Take off: {snails}")
  tab.click("Print anyway")
  expect tab.is_visible(
    "The shop has changed since you previewed this run, so nothing was printed."
  )
  expect standing(tab) == ["1", "$60", "★ 0"]
}

test "a yes to yesterday's question doesn't miss a job that has since come due" {
  set_time_limit(2m)
  tab = open_shop(stocked_shop(opening_offers(), stars: 5))
  tab.click("Accept {suds}")
  plan(tab, [mesmo, snails], ["Yellow", "Blue"])
  close_early(tab)
  tab.click("Run the press")
  expect not tab.has_text(css("dialog"), suds)
  close_early(open_tab("/"))
  tab.click("Print anyway")
  expect tab.is_visible(
    "The shop has changed since you previewed this run, so nothing was printed."
  )
  expect standing(tab) == ["3", "$1,000", "★ 5"]
  tab.click("Run the press")
  expect tab.has_text(css("dialog"), "The job for {suds} is due today")
}

test "a yes to closing one shop doesn't miss a job in the next" {
  set_time_limit(2m)
  (tab, other) = (open_tab("/"), open_tab("/"))
  for _ in 0..2 { close_early(tab) }
  tab.click("Close early")
  start_over(other)
  other.click("Accept {suds}")
  for _ in 0..2 { close_early(other) }
  tab.click("Close the shop")
  expect standing(tab)[0] == "3" and tab.texts(css("#docket .urgent")) == ["due today"]
}

test "two tabs that run the same sheet are paid and charged once" {
  tab = open_tab("/")
  plan(tab, [mesmo], ["Yellow", "Blue"])
  behind_its_back(tab, other => other.click("Run the press"))
  tab.click("Run the press")
  expect tab.is_visible(
    "The shop has changed since you previewed this run, so nothing was printed."
  )
  expect standing(tab) == ["2", "$64", "★ 2"] and tab.count(css("dialog")) == 0
}

test "two tabs that close the same day lose only that day" {
  (tab, other) = (open_tab("/"), open_tab("/"))
  tab.click("Close early")
  close_early(other)
  tab.click("Close the shop")
  expect standing(tab)[0] == "2"
}

test "a tab that hasn't yet heard that the day is over can't hand a job back" {
  tab = open_tab("/")
  tab.click("Accept {mesmo}")
  behind_its_back(tab, other => close_early(other))
  expect standing(tab)[0] == "1"
  tab.click("Hand back {mesmo}")
  tab.reload()
  expect standing(tab)[0] == "2" and tab.texts(css("#docket .fee")) == ["$60"]
}

test "closing early is free, but a job that's missed costs a star" {
  tab = open_tab("/")
  tab.click("Accept {suds}")
  plan(tab, [mesmo], ["Yellow", "Blue"])
  tab.click("Run the press")
  tab.reload()
  close_early(tab)
  expect standing(tab) == ["3", "$64", "★ 2"] and tab.texts(css("#docket .urgent")) == ["due today"]
  tab.click("Close early")
  expect tab.has_text(
    css("dialog"),
    "The job for {suds} is due today, and missing it costs 1 star.",
  )
  tab.click("Close the shop")
  expect standing(tab) == ["4", "$64", "★ 1"] and tab.count(css("#docket .job")) == 0
}

test "a run that leaves today's job behind asks first" {
  set_time_limit(2m)
  tab = open_tab("/")
  tab.click("Accept {suds}")
  plan(tab, [mesmo], ["Yellow", "Blue"])
  for _ in 0..2 { close_early(tab) }
  tab.click("Run the press")
  expect tab.has_text(css("dialog"), "The job for {suds} is due today")
  expect not tab.has_text(css("dialog"), mesmo)
  tab.click("Print anyway")
  expect standing(tab) == ["4", "$64", "★ 1"]
}

test "every job that would be missed is named, and going back keeps the day" {
  tab = open_shop(stocked_shop(opening_offers(), stars: 5))
  accept(tab, [mesmo, suds])
  for _ in 0..2 { close_early(tab) }
  tab.click("Close early")
  for client in [mesmo, suds] {
    expect tab.has_text(css("dialog"), "The job for {client} is due today")
  }

  tab.click("Go back")
  expect standing(tab) == ["3", "$1,000", "★ 5"]
  close_early(tab)
  expect standing(tab) == ["4", "$1,000", "★ 3"]
}

test "every client who would reject a run is named, and the loss is shown" {
  tab = open_shop(stocked_shop(opening_offers(), stars: 11))
  plan(tab, [mesmo, snails, suds], ["Yellow", "Blue"])
  expect tab.texts(css("#bill small"))[3] == "1 of 3 paying"
  expect tab.texts(css("#bill .total dt")) == ["Profit"]
  plan(tab, [], ["Gold"])
  expect tab.texts(css("#bill .total dt")) == ["Loss"] and bill(tab)[4] == "−$24"
  plan(tab, [], ["Gold"])
  tab.click("Run the press")
  for client in [snails, suds] { expect tab.has_text(css("dialog"), "{client} will reject") }
  tab.click("Print anyway")
  tab.click("Skip")
  expect tab.texts(css("#news")) == ["You lost 2 stars."]
  expect tab.texts(css("#rank")) == ["Cellar press"]
}

test "a full sheet and a full docket both say so" {
  set_time_limit(2m)
  tab = open_tab("/")
  plan(tab, [mesmo, snails, lolly, suds], [])
  close_early(tab)
  for place in 1..=2 { tab.click(css(".offers li:nth-child({place}) button")) }
  expect tab.is_visible("Your docket is full, so print something first.")
  expect tab.count(css(".offers button:disabled")) == 2
  expect tab.texts(css("#docket button:disabled")) == ["No room", "No room"]
}

test "the preview's stars follow the verdicts" {
  tab = open_tab("/")
  plan(tab, [mesmo, lolly], ["Yellow", "Pink", "Blue"])
  expect star_change(tab) == "+4 ★" and tab.count(css("#missing")) == 0
  for _ in 0..2 { tab.click("Print Blue earlier") }
  expect star_change(tab) == "+3 ★"
}

// Mesmo gives 2 stars and the snails take 2, and the two jobs that are missed cost 1 each.
test "the preview counts missed jobs, and loses no more stars than the shop has" {
  set_time_limit(2m)
  (stars, shown, left) = each((5, "−2 ★", 3), (1, "−1 ★", 0), (0, "0 ★", 0))
  tab = open_shop(stocked_shop(opening_offers(), stars: stars))
  accept(tab, [lolly, suds])
  plan(tab, [mesmo, snails], ["Yellow", "Blue"])
  for _ in 0..2 { close_early(tab) }
  expect star_change(tab) == shown and tab.texts(css("#missing")) == ["with 2 jobs missed"]
  click_each(tab, ["Run the press", "Print anyway"])
  expect standing(tab) == ["4", "$1,004", "★ {left}"]
}
