// A browser that's killed goes back to the local storage that it had at some earlier moment.
// test/crash.mjs kills a real one.
import json
import test_tabs { BrowserTab, css, wait }
import ./playing { close_early, open_with_windfall, plan }
import ./rules/shop { Shop }

with test_tabs

type LocalStorage = List<(Text, Text?)>

fn local_storage(tab: BrowserTab) -> LocalStorage {
  tab.stored_keys(:local).map(key => (key, tab.stored(:local, key)))
}

fn crash_back_to(tab: BrowserTab, on_disk: LocalStorage) {
  wait(2s)
  for key in tab.stored_keys(:local) { tab.store(:local, key, none, is_heard: false) }
  for entry in on_disk { tab.store(:local, entry.0, entry.1, is_heard: false) }
  tab.reload()
  wait(1s)
}

fn saved_shop(tab: BrowserTab) -> Shop { json.decode<Shop>(tab.stored(:local, "shop") else "") }

type Turn = pick_a_can | close | print | trade | start_over

fn take_turn(tab: BrowserTab, turn: Turn) {
  match turn {
    :pick_a_can => plan(tab, [], ["Pink"])
    :close => close_early(tab)
    :print => {
      for button in [css("#counter li:first-child button"), css("#docket button.small")] {
        tab.click(button)
      }

      plan(tab, [], ["Blue"])
      tab.click("Run the press")
      if tab.is_visible("Print anyway") { tab.click("Print anyway") }
      tab.press("escape")
    }
    :trade => {
      for button in ["Supplier", "Buy Aqua for $90", "Sell Aqua for $45", "Sell the can"] {
        tab.click(button)
      }

      tab.click("Press room")
    }
    :start_over => for button in ["How to play", "Start a new shop", "Start over"] {
      tab.click(button)
    }
  }
}

test "whatever the last move, and however much a crash undoes, the shop reopens as it was left" {
  set_time_limit(2m)
  last = each(Turn.all)
  tab = open_with_windfall(500)

  // A crash may also leave nothing at all.
  var moments = [local_storage(tab), []].list()
  for turn in [:print, last] {
    take_turn(tab, turn)
    moments.push(local_storage(tab))
  }

  shown = tab.screen()
  saved = saved_shop(tab)
  for moment in moments {
    crash_back_to(tab, moment)
    expect tab.screen() == shown and saved_shop(tab) == saved
  }
}
