// A browser that's killed goes back to the local storage that it had at some earlier moment.
// test/crash.mjs kills a real one.
import json
import test_tabs { BrowserTab, css, open_tab, wait }
import ./playing {
  click_each, close_early, open_shop, open_with_windfall, plan, saved_shop, standing, start_over,
}
import ./rules/samples { courted_shop }
import ./rules/shop { Shop }

with test_tabs

type LocalStorage = List<(Text, Text?)>

fn local_storage(tab: BrowserTab) -> LocalStorage {
  tab.stored_keys(:local).map(key => (key, tab.stored(:local, key)))
}

fn crash_back_to(tab: BrowserTab, on_disk: LocalStorage) {
  wait(2s)
  for key in tab.stored_keys(:local) { tab.store(:local, key, none, is_heard: false) }
  for entry in on_disk { tab.store(:local, entry.0, entry.1, is_heard: false) }
  tab.reload()
  wait(1s)
}

type Turn = pick_a_can | close | print | trade | start_over

fn take_turn(tab: BrowserTab, turn: Turn) {
  match turn {
    :pick_a_can => plan(tab, [], ["Pink"])
    :close => close_early(tab)
    :print => {
      click_each(tab, [css("#counter li:first-child button"), css("#docket button.small")])
      plan(tab, [], ["Blue"])
      tab.click("Run the press")
      if tab.is_visible("Print anyway") { tab.click("Print anyway") }
      tab.press("escape")
    }
    :trade => {
      click_each(tab, ["Supplier", "Buy Aqua for $90", "Sell Aqua for $45", "Sell the can"])
      tab.click("Press room")
    }
    :start_over => start_over(tab)
  }
}

test "whatever the last move, and however much a crash undoes, the shop reopens as it was left" {
  set_time_limit(2m)
  last = each(Turn.all)
  tab = open_with_windfall(500)

  // A crash may also leave nothing at all.
  var moments = [local_storage(tab), []].list()
  for turn in [:print, last] {
    take_turn(tab, turn)
    moments.push(local_storage(tab))
  }

  shown = tab.screen()
  saved = saved_shop(tab)
  for moment in moments {
    crash_back_to(tab, moment)
    expect tab.screen() == shown and saved_shop(tab) == saved
  }
}

test "a crash keeps the moves of two tabs that took turns" {
  set_time_limit(2m)
  tab = open_with_windfall(500)
  other = open_tab("/")
  on_disk = local_storage(tab)
  for player in [other, other, tab, other, tab] { close_early(player) }
  other.close()
  crash_back_to(tab, on_disk)
  expect standing(tab) == ["6", "$560", "★ 0"]
}

// Earlier releases saved this under "shop", and nothing else.
fn aqua_shop() -> Shop {
  var shop = courted_shop()
  expect shop.buy_ink(:aqua)
  shop
}

test "a shop that has no backup opens as it was, and doesn't come back once it's replaced" {
  set_time_limit(2m)
  tab = open_shop(aqua_shop())
  expect standing(tab) == ["2", "$64", "★ 4"] and tab.count(css("#proposals .job")) == 2
  expect tab.count(css("main .alert")) == 0
  click_each(tab, ["Supplier", "Sell Aqua for $45", "Sell the can"])
  tab.reload()
  expect standing(tab) == ["2", "$109", "★ 4"]
  expect tab.texts(css(".cans button")) == ["Yellow", "Pink", "Blue"]
  take_turn(tab, :start_over)
  tab.reload()
  expect standing(tab) == ["1", "$60", "★ 0"]
}

test "a backup doesn't undo a later move in a tab of an earlier release" {
  set_time_limit(2m)
  tab = open_shop(aqua_shop())
  close_early(tab)
  var shop = saved_shop(tab)
  shop.close_early()
  tab.store(:local, "shop", json.encode(shop), is_heard: false)
  tab.reload()
  wait(1s)
  expect standing(tab) == ["4", "$64", "★ 4"]
}

test "a backup that can't be read leaves the shop as it was saved" {
  set_time_limit(2m)
  tab = open_shop(aqua_shop())
  tab.store_file("shop.backup", `{"number":9,"shop":{`.bytes)
  tab.reload()
  close_early(tab)
  expect standing(tab) == ["3", "$64", "★ 4"]
}
