import json
import test_tabs { css, open_tab }
import ./playing {
  accept, bill, click_each, close_early, lolly, mesmo, open_saved, open_shop, open_with_windfall,
  plan, standing,
}
import ./rules/career { played_until }
import ./rules/samples { courted_shop }

with test_tabs

test "the first day's tickets give each job's fee, terms and inks" {
  tab = open_tab("/")
  expect standing(tab) == ["1", "$60", "★ 0"]
  expect tab.texts(css("#counter .fee")) == ["$60", "$36", "$95", "$44"]
  expect tab.texts(css("#counter .tolerance b")) == ["9.0", "10.0", "10.0", "12.0"]
  expect tab.texts(css("#counter .terms"))[0] == "Banner, due in 2 days"
  expect tab.texts(css("#counter .hint .ink-name"))
    == ["Yellow", "Blue", "Blue", "Yellow", "Yellow", "Pink", "Aqua"]
  expect tab.count(css("#counter .hint.bad")) == 1
}

test "README.md's first day goes as it says" {
  tab = open_tab("/")
  accept(tab, [mesmo, lolly])
  click_each(tab, ["Put on sheet: {mesmo}", "Put on sheet: {lolly}"])
  plan(tab, [], ["Yellow", "Pink", "Blue"])
  expect tab.texts(css("#docket .stamp")) == ["Delighted", "Delighted"]
  expect bill(tab) == ["−$15", "−$30", "−$54", "$193", "$94"]
  click_each(tab, ["Run the press", "Skip", "Open for day 2"])
  expect standing(tab) == ["2", "$154", "★ 4"] and tab.count(css("#proposals .job")) == 2
}

test "the counter names the fashion from the second day on" {
  tab = open_tab("/")
  expect not tab.has_text(css("#counter"), "In fashion:")
  close_early(tab)
  expect tab.has_text(css("#counter"), "In fashion:")
  expect tab.texts(css(".fashion .ink-name")).sorted()
    == ["Aqua", "Blue", "Orange", "Pink", "Yellow"]
}

test "an accepted job is on the docket after a reload, and can be handed back that day" {
  tab = open_tab("/")
  tab.click("Accept {mesmo}")
  tab.reload()
  expect tab.texts(css("#docket .fee")) == ["$60"] and tab.count(css("#counter .job")) == 3
  tab.click("Hand back {mesmo}")
  expect tab.count(css("#docket .job")) == 0 and tab.count(css("#counter .job")) == 4
}

test "the keyboard's focus stays nearby when a button goes away" {
  set_time_limit(2m)
  shop = courted_shop()
  client = shop.jobs.at(:offered)[0].client.label
  tab = open_shop(shop)
  for step in [
    ("Accept {client}", "#counter"),
    ("Hand back {client}", "#docket"),
    ("Sign with {mesmo}", "#proposals"),
  ] {
    (button, section) = step
    tab.press_in(button, "enter")
    expect tab.is_focused(css(section))
  }
}

test "a new shop is begun only after a yes" {
  tab = open_with_windfall(500)
  click_each(tab, ["How to play", "Start a new shop", "Cancel"])
  expect standing(tab)[1] == "$560"
  click_each(tab, ["Start a new shop", "Start over"])
  expect standing(tab) == ["1", "$60", "★ 0"] and tab.is_visible("Open for business")
}

test "the help gives the same figures as README.md" {
  tab = open_tab("/")
  tab.click("How to play")
  for words in [
    "you lose 2 stars. Otherwise you get the fee and 1 star.",
    "a 25% tip and 2 stars",
    "The sheet costs $15",
    "Each pass costs $10, and a drum needs a wash at $18",
    "you lose 1 star if you miss its day",
    "At 90, the museum orders a mural",
    "its ticket calls for the cheapest",
    "You can hold 2 standing orders, and each takes one of the docket's 6 places",
    "two, four and six days after you sign",
    "a bonus of twice the fee",
    "costs 2 stars more than usual",
    "buys back any can that you bought, for half of its price",
    "you can't sell those until it ends",
  ] {
    expect tab.has_text(css(".rules"), words)
  }
}

test "a save whose books don't add up gives way to a new shop" {
  text = json.encode(played_until(2, 3))
  expect standing(open_saved(text))[0] == "3"
  expect standing(open_saved(text.replace(`"cash":`, `"cash":1`))) == ["1", "$60", "★ 0"]
}

const lost_save = "Your saved shop couldn't be read"

test "however a save is spoiled, the player is told, and its text is kept" {
  set_time_limit(2m)
  text = json.encode(played_until(2, 3))
  spoiled = each(
    text[..text.size - 1].text(),
    text.replace(`"pink"`, `"silver"`),
    text.replace(`"orders"`, `"jobs"`),
    text.replace(`"cash":`, `"cash":1`),
  )
  tab = open_saved(text)
  tab.store(:local, "shop", spoiled)

  // A tab that's already open still has the shop, and would save it again at its next move.
  expect standing(tab)[0] == "3" and not tab.has_text(css("main"), lost_save)
  tab.reload()
  expect tab.has_text(css("main"), lost_save) and tab.stored(:local, "shop") == spoiled
  tab.click("Accept {mesmo}")
  expect not tab.has_text(css("main"), lost_save) and tab.stored(:local, "shop.unread") == spoiled
}

test "a first visit isn't told of a lost save" {
  expect not open_tab("/").has_text(css("main"), lost_save)
}

test "printing the museum's mural wins the game, and the shop stays open" {
  set_time_limit(2m)
  last_day = played_until(2, 60).won_on else panic("this game is won")
  tab = open_shop(played_until(2, last_day))
  expect tab.is_visible("The museum is waiting")
  plan(tab, ["Museum of Seeing"], ["Lilac", "Aqua", "Gold", "Scarlet", "Midnight"])
  tab.click("Run the press")
  tab.click("Skip")
  expect tab.has_text(css("#plaque"), "in {last_day} days")
  tab.press("escape")
  expect tab.is_visible("You're in the museum") and not tab.is_visible("Accept Museum of Seeing")
}

test "every room fits a phone and a tablet" {
  set_time_limit(2m)
  tab = open_shop(played_until(2, 3))
  for room in ["Press room", "Supplier", "Wall", "Books"] {
    tab.click(room)
    for width in [360, 820] {
      tab.resize(width, 800)
      expect not tab.overflows_horizontally(css("html"))
    }
  }
}

test "clicking about at random never breaks the page" {
  set_time_limit(3m)
  tab = open_with_windfall(1000)
  tab.run_random_steps(60)
  expect standing(tab).size == 3
}

test "the game goes on when the browser has no room to save it" {
  tab = open_tab("/")
  tab.set_storage_full(true)
  plan(tab, [mesmo], ["Yellow", "Blue"])
  tab.click("Run the press")
  expect standing(tab) == ["2", "$64", "★ 2"]
}
