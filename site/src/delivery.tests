// What the player sees once the press has started.
import test_tabs { css, open_tab, wait }
import ./pixels { expect_stripes }
import ./playing { click_each, lolly, mesmo, open_shop, plan, snails, standing }
import ./rules/offers { opening_offers }
import ./rules/samples { edit_save, stocked_shop }
import ./rules/shop { Shop }

with test_tabs

test "the inks go down one pass at a time, and end as they were previewed" {
  tab = open_tab("/")
  plan(tab, [mesmo], ["Yellow", "Blue"])
  tab.click("Run the press")
  expect tab.is_visible("Pass 1 of 2: Yellow") and not tab.is_visible(css(".paid"))
  wait(1200ms)
  expect tab.is_visible("Pass 2 of 2: Blue")
  expect_stripes(tab, "#printed", (0.1, 0.45), [(255, 226, 20), (255, 255, 255)])
  wait(1200ms)
  expect_stripes(tab, "#printed", (0.1, 0.45), [(255, 226, 20), (20, 136, 51), (20, 150, 224)])
  expect tab.texts(css(".paid")) == ["$60 + $15 tip"]
  expect tab.texts(css("#news")) == ["You earned 2 stars."]
}

test "each client says what they paid and why, and skipping the passes changes nothing" {
  tab = open_tab("/")
  plan(tab, [mesmo, snails], ["Yellow", "Blue"])
  tab.click("Run the press")
  tab.click("Print anyway")
  tab.click("Skip")
  expect tab.texts(css(".paid")) == ["$60 + $15 tip", "$0"]
  expect tab.is_visible("“One color is far too dark. I'm not paying for that.”")
  expect tab.texts(css("dialog dd")) == ["−$15", "−$20", "−$36", "$75", "$4"]
  tab.click("Open for day 2")
  expect tab.count(css("dialog")) == 0 and standing(tab) == ["2", "$64", "★ 0"]
}

test "the tenth star brings a new rank" {
  var shop = Shop(1)
  edit_save(edit shop, save => save.stars = 8)
  tab = open_shop(shop)
  plan(tab, [mesmo], ["Yellow", "Blue"])
  expect tab.texts(css("#rank")) == ["Cellar press"]
  tab.click("Run the press")
  tab.click("Skip")
  expect tab.texts(css("#news b")) == ["New rank: Back-street shop"]
  tab.press("escape")
  expect tab.has_text(css("#notice"), "Earn 18 more stars to reach the rank of High-street studio.")
}

test "the ninetieth star brings the museum, and a mural that it rejects wins nothing" {
  set_time_limit(2m)
  tab = open_shop(stocked_shop(opening_offers(), stars: 88))
  plan(tab, [mesmo], ["Yellow", "Blue"])
  click_each(tab, ["Run the press", "Skip"])
  expect tab.has_text(css("#news"), "New rank: Master printer The museum is asking for you.")
  tab.press("escape")
  plan(tab, ["Museum of Seeing"], ["Lilac", "Aqua", "Gold", "Scarlet"])
  click_each(tab, ["Run the press", "Print anyway", "Skip"])
  expect tab.texts(css(".paid")) == ["$0"] and tab.count(css("#plaque")) == 0
  tab.press("escape")
  expect tab.has_text(css("#notice"), "Earn 2 more stars to reach the rank of Master printer.")
}

test "a client who's only satisfied says how the worst color strays" {
  tab = open_tab("/")
  plan(tab, [mesmo, snails, lolly], ["Blue", "Yellow", "Pink"])
  click_each(tab, ["Run the press", "Skip"])
  expect tab.texts(css(".results li > p")) == [
    "“One color is a little pale, but it'll do.”",
    "“One color is a little dark, but it's growing on me.”",
    "“Those are the very colors that I dreamed.”",
  ]
}
