import test_tabs { BrowserTab, css, open_tab }
import ./playing { click_each, lolly, mesmo, plan, snails }

with test_tabs

fn print_two_runs(tab: BrowserTab) {
  tab.click("Accept {mesmo}")
  plan(tab, [snails, lolly], ["Blue", "Pink", "Yellow"])
  tab.click("Run the press")
  tab.press("escape")

  // Yellow is still on the drum, so the second run has only one wash.
  tab.click("Put on sheet: {mesmo}")
  plan(tab, [], ["Yellow", "Blue"])
  tab.click("Run the press")
  tab.press("escape")
}

test "the books list each run, newest first, and add up to what's in the till" {
  set_time_limit(2m)
  tab = open_tab("/")
  tab.click("Books")
  expect tab.is_visible("The press hasn't run yet.")
  tab.click("Press room")
  print_two_runs(tab)
  click_each(tab, ["Supplier", "Buy Aqua for $90", "Books"])
  expect tab.texts(css("tbody tr:nth-child(1) td"))
    == ["2", "1", "−$15", "−$20", "−$18", "$75", "$0", "$22"]
  expect tab.texts(css("tbody tr:nth-child(2) td"))
    == ["1", "2", "−$15", "−$30", "−$54", "$131", "$0", "$32"]
  expect tab.texts(css(".stats dd")) == ["$60", "$54", "−$90", "$0", "$24"]
}

test "a column's heading sorts the books up, and then down" {
  set_time_limit(2m)
  tab = open_tab("/")
  print_two_runs(tab)
  tab.click("Books")
  profits = css("tbody td:last-child")
  expect tab.texts(profits) == ["$22", "$32"]
  tab.click("Profit")
  expect tab.texts(profits) == ["$22", "$32"]
  tab.click("Profit")
  expect tab.texts(profits) == ["$32", "$22"]
}
