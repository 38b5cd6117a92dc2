import test_tabs { css, open_tab }
import ./playing { mesmo, standing }

with test_tabs

test "the first day's tickets give each job's fee, terms and inks" {
  tab = open_tab("/")
  expect standing(tab) == ["1", "$60", "★ 0"]
  expect tab.texts(css("#counter .fee")) == ["$60", "$36", "$95", "$44"]
  expect tab.texts(css("#counter .tolerance b")) == ["9.0", "10.0", "10.0", "12.0"]
  expect tab.texts(css("#counter .terms"))[0] == "Banner, due in 2 days"
  expect tab.texts(css("#counter .recipe .ink-name"))
    == ["Yellow", "Blue", "Blue", "Yellow", "Yellow", "Pink", "Aqua"]
  expect tab.count(css("#counter .recipe.bad")) == 1
}

test "an accepted job is on the docket after a reload, and can be handed back that day" {
  tab = open_tab("/")
  tab.click("Accept {mesmo}")
  tab.reload()
  expect tab.texts(css("#docket .fee")) == ["$60"] and tab.count(css("#counter .job")) == 3
  tab.click("Hand back {mesmo}")
  expect tab.count(css("#docket .job")) == 0 and tab.count(css("#counter .job")) == 4
}
