// What the page says of a run before it's printed. The colors and the gaps that are expected here
// were worked out separately, from the formulas in README.md.
import test_tabs { BrowserTab, css, open_tab }
import ./pixels { expect_stripes, expect_swatches }
import ./playing { bill, lolly, mesmo, open_shop, plan, snails, suds }
import ./rules/job { Job }
import ./rules/samples { mesmo_job, stocked_shop }

with test_tabs

fn verdicts(tab: BrowserTab) -> List<Text> { tab.texts(css("#docket .stamp")) }

test "each color shows its gap, and the order of the inks changes the verdicts" {
  tab = open_tab("/")
  plan(tab, [mesmo, snails], ["Yellow", "Blue"])
  expect tab.texts(css("#docket .gap")) == ["3.4", "3.2", "3.1", "11.7", "0.0"]
  expect tab.texts(css("#docket .missed .gap")) == ["11.7"]
  expect verdicts(tab) == ["Delighted", "Rejected"]
  expect tab.texts(css("#range, #cells")) == ["3 of 8 cells used", "This run makes 4 colors"]

  tab.click("Print Blue earlier")
  expect tab.texts(css("#docket .gap")) == ["3.4", "8.2", "3.1", "6.9", "0.0"]
  expect verdicts(tab) == ["Satisfied", "Satisfied"]
}

test "the sheet is drawn in the overprints, and not in the colors that were asked for" {
  tab = open_tab("/")
  plan(tab, [mesmo], ["Yellow", "Blue"])
  expect_stripes(tab, "#sheet", (0.1, 0.45), [(255, 226, 20), (20, 136, 51), (20, 150, 224)])
  tab.click("Print Blue earlier")
  expect_stripes(tab, "#sheet", (0.1, 0.45), [(255, 226, 20), (58, 148, 18), (20, 150, 224)])
  tab.click("Take off: {mesmo}")
  expect_stripes(tab, "#sheet", (0.1, 0.45), [(255, 255, 255)])
}

test "posters that share a sheet each get their own place and their own colors" {
  tab = open_tab("/")
  plan(tab, [mesmo, lolly], ["Yellow", "Pink", "Blue"])
  expect_stripes(tab, "#sheet", (0.05, 0.48), [
    (255, 84, 168), (255, 226, 20), (255, 76, 38), (255, 255, 255),
  ])
  expect_stripes(tab, "#sheet", (0.53, 0.95), [(255, 226, 20), (20, 136, 51), (20, 150, 224)])
}

test "a full sheet has its flyers in the second row" {
  tab = open_tab("/")
  plan(tab, [mesmo, snails, lolly, suds], ["Blue", "Yellow"])
  expect_stripes(tab, "#sheet", (0.53, 0.72), [(58, 148, 18), (255, 255, 255)], down: 0.6)
  expect_stripes(tab, "#sheet", (0.53, 0.95), [(255, 226, 20), (58, 148, 18), (20, 150, 224)])
}

test "a ticket shows the colors that are asked for, and the press bed those that can be made" {
  tab = open_tab("/")
  expect_swatches(tab, ".offers li:first-child .dab", [
    "250, 214, 44", "16, 128, 64", "40, 160, 232",
  ])
  expect_stripes(
    tab,
    ".offers li:first-child canvas",
    (0.15, 0.85),
    [(250, 214, 44), (16, 128, 64), (40, 160, 232)],
    down: 0.5,
  )
  plan(tab, [], ["Yellow", "Blue"])
  expect_swatches(tab, ".chip", ["255, 255, 255", "255, 226, 20", "20, 150, 224", "20, 136, 51"])
}

test "a color is marked as missed only once it's past the tolerance" {
  (tolerance, missed, verdict) = each((34, 0, "Satisfied"), (33, 1, "Rejected"))
  tab = open_shop(stocked_shop([Job { ..mesmo_job, tolerance }]))
  plan(tab, [mesmo], ["Yellow", "Blue"])
  expect tab.texts(css("#docket .gap")) == ["3.4", "3.2", "3.1"]
  expect tab.count(css("#docket .missed")) == missed and verdicts(tab) == [verdict]
}

test "an ink's arrow moves it one place earlier" {
  tab = open_tab("/")
  plan(tab, [], ["Yellow", "Pink", "Blue"])
  tab.click("Print Blue earlier")
  expect tab.texts(css(".layer .ink-name")) == ["Yellow", "Blue", "Pink"]
}

test "a pair of swatches has the color asked for, and then the one that's printed" {
  tab = open_tab("/")
  plan(tab, [snails], ["Blue", "Yellow"])
  style = tab.attribute(css("#docket .matches li:first-child .wanted"), "style") else ""
  expect style.contains("92, 168, 24")
  printed = tab.attribute(css("#docket .matches li:first-child .printed"), "style") else ""
  expect printed.contains("58, 148, 18")
}

test "the passes can be dragged into order, and a second click takes an ink out" {
  tab = open_tab("/")
  plan(tab, [], ["Yellow", "Pink", "Blue"])
  tab.drag(css(".layer .ink-name", text: "Yellow"), css(".layer .ink-name", text: "Blue"))
  expect tab.texts(css(".layer .ink-name")) == ["Pink", "Blue", "Yellow"]
  tab.click(css(".cans button", text: "Blue"))
  expect tab.texts(css(".layer .ink-name")) == ["Pink", "Yellow"]
  expect tab.texts(css(".layer .turn")) == ["1", "2"]
}

test "handing a job back takes it off the sheet" {
  tab = open_tab("/")
  plan(tab, [mesmo, snails, lolly, suds], [])
  expect tab.is_visible("8 of 8 cells used")
  tab.click("Hand back {lolly}")
  expect tab.is_visible("4 of 8 cells used")
}

test "once an ink is picked, an offer shows its gaps and its verdict" {
  tab = open_tab("/")
  expect tab.count(css("#counter .gap, #counter .stamp")) == 0
  plan(tab, [], ["Blue", "Yellow"])
  expect tab.texts(css("#counter .job:first-child .gap")) == ["3.4", "8.2", "3.1"]
  expect tab.texts(css("#counter .stamp")) == ["Satisfied", "Satisfied", "Rejected", "Rejected"]
}

test "a verdict's stamp covers nothing else on its ticket" {
  tab = open_tab("/")
  plan(tab, [mesmo, lolly], ["Yellow", "Blue"])
  for width in [390, 1366] {
    tab.resize(width, 800)
    stamps = tab.bounding_boxes(css(".job .stamp"))
    expect stamps.size == 4
    for part in tab.bounding_boxes(css(".thumbnail, .details, .job footer")) {
      expect not stamps.any(stamp => stamp.overlaps(part))
    }
  }
}

test "an ink that no poster on the sheet uses is marked, and is still charged" {
  tab = open_tab("/")
  plan(tab, [], ["Blue", "Yellow"])
  expect tab.count(css(".unused")) == 0
  plan(tab, [mesmo], ["Pink"])
  expect tab.texts(css(".layer .ink-name, .unused")) == ["Blue", "Yellow", "Pink", "unused"]
  expect bill(tab) == ["−$15", "−$30", "−$54", "$60", "−$39"]

  // Lolly's has pink in it, but that counts only once it's on the sheet.
  tab.click("Accept {lolly}")
  expect tab.count(css(".unused")) == 1
  tab.click("Put on sheet: {lolly}")
  expect tab.count(css(".unused")) == 0
}

test "with no inks, a poster is only sketched, and has no verdict" {
  tab = open_tab("/")
  plan(tab, [mesmo], [])
  expect_stripes(tab, "#sheet", (0.1, 0.45), [(218, 222, 232), (255, 255, 255)])
  expect tab.texts(css("#range")) == ["With no inks, there's only the paper"]
  tab.resize(390, 800)
  expect tab.texts(css("#verdicts span")) == ["{mesmo} $60", "no inks yet"]
}

test "the tooltips name the inks that make each color" {
  tab = open_tab("/")
  plan(tab, [mesmo], ["Yellow", "Blue"])
  expect tab.count(css(".chip")) == 4
  for at, inks in ["Bare paper", "Yellow", "Blue", "Yellow + Blue"] {
    expect tab.attribute(css(".overprints li:nth-child({at + 1}) .chip"), "data-tip") == inks
  }

  expect tab.attribute(css("#docket .matches li:nth-child(2)"), "data-tip")
    == "Yellow + Blue (right) is 3.2 from the color asked for (left)"
}
