// Looking back at finished posters.
import test_tabs { BrowserTab, css, open_tab }
import ./pixels { expect_saved_stripes, expect_stripes, is_near }
import ./playing { click_each, lolly, mesmo, open_shop, plan, save_print, snails }
import ./png { Png }
import ./rules/job { Job }
import ./rules/poster { Poster }
import ./rules/samples { edit_save, print_first_sheet, sample_job }
import ./rules/shop { Shop }

with test_tabs

fn print_and_visit_wall(tab: BrowserTab) {
  plan(tab, [mesmo, snails], ["Yellow", "Blue"])
  click_each(tab, ["Run the press", "Print anyway", "Skip", "Open for day 2", "Wall"])
}

test "the wall is bare at first, and then has every poster, with the rejected ones marked" {
  tab = open_tab("/")
  tab.click("Wall")
  expect tab.has_text(css("main"), "The wall is bare.")
  tab.click("Press room")
  print_and_visit_wall(tab)
  expect tab.count(css(".wall canvas")) == 2
  expect tab.count(css(".stamp")) == 1 and tab.texts(css(".format-flyer .stamp")) == ["Rejected"]
  expect_stripes(tab, ".format-banner canvas", (0.1, 0.9), [
    (255, 226, 20), (20, 136, 51), (20, 150, 224),
  ])
}

test "the newest poster hangs first, and an older one keeps the inks of its own run" {
  tab = open_tab("/")
  tab.set_reduced_motion(true)
  tab.click("Accept {snails}")
  plan(tab, [mesmo], ["Yellow", "Blue"])
  click_each(tab, ["Run the press", "Open for day 2", "Put on sheet: {snails}"])
  plan(tab, [], ["Blue", "Yellow"])
  click_each(tab, ["Run the press", "Open for day 3", "Wall"])
  expect_stripes(tab, ".wall li:nth-child(1) canvas", (0.1, 0.9), [(58, 148, 18), (255, 255, 255)])
  expect_stripes(tab, ".wall li:nth-child(2) canvas", (0.1, 0.9), [
    (255, 226, 20), (20, 136, 51), (20, 150, 224),
  ])
}

test "a full wall drops its oldest posters" {
  set_time_limit(2m)

  // Their days tell the old posters apart.
  hung = List.filled_by(48, at => {
    Poster(Job { ..sample_job(id: 100 + at), offered_on: 100 + at }, [:yellow])
  })

  var shop = Shop(7)
  edit_save(edit shop, save => save.wall = hung)
  print_first_sheet(edit shop)
  tab = open_shop(shop)
  tab.click("Wall")
  expect tab.count(css(".wall li")) == 48
  labels = [1, 2, 3, 48].map(place => {
    tab.attribute(css(".wall li:nth-child({place}) button"), "aria-label") else ""
  })

  expect labels == [
    "{lolly}, ordered on day 1",
    "{mesmo}, ordered on day 1",
    "{mesmo}, ordered on day 147",
    "{mesmo}, ordered on day 102",
  ]
}

test "a poster can be compared with its order, stopped and saved" {
  set_time_limit(2m)
  tab = open_tab("/")
  print_and_visit_wall(tab)
  tab.click("{mesmo}, ordered on day 1")
  expect tab.count(css(".turning")) == 1
  tab.click("Spin")
  expect tab.count(css(".turning")) == 0
  expect_stripes(tab, "#poster", (0.1, 0.9), [(255, 226, 20), (20, 136, 51), (20, 150, 224)])
  tab.click("As ordered")
  expect_stripes(tab, "#poster", (0.1, 0.9), [(250, 214, 44), (16, 128, 64), (40, 160, 232)])

  file = save_print(tab)
  expect file.name == "hypnotist-10.png"
  expect (file.body.be32(16), file.body.be32(20)) == (some(2400), some(1560))
  expect_saved_stripes(Png(file.body), [(255, 226, 20), (20, 136, 51), (20, 150, 224)])
  tab.press("escape")
  expect tab.count(css("dialog")) == 0
}

// Mesmo's darkest color is its second, and Lolly's is its third.
test "a poster's lettering is in the overprint of its darkest area" {
  set_time_limit(2m)
  (client, second_ink, darkest) =
    each((mesmo, "Blue", (20, 136, 51)), (lolly, "Pink", (255, 76, 38)))
  tab = open_tab("/")
  tab.set_reduced_motion(true)
  plan(tab, [client], ["Yellow", second_ink])
  click_each(tab, ["Run the press", "Open for day 2", "Wall", "{client}, ordered on day 1"])

  // The bottom eighth has only the lettering, in whatever font this machine has. One ink shows
  // alone at a stroke's edges, since the plates are out of register, but most of it has both.
  png = Png(save_print(tab).body)
  var inked = 0, overprinted = 0
  for y in png.height * 7 / 8..png.height {
    for x in 0..png.width {
      pixel = png.color_at(x, y)
      if not is_near(pixel, (255, 255, 255)) { inked += 1 }
      if is_near(pixel, darkest) { overprinted += 1 }
    }
  }

  expect inked > 10_000 and overprinted > inked / 3
}

test "for someone who wants less motion, the spiral starts still, and in the printed colors" {
  tab = open_tab("/")
  tab.set_reduced_motion(true)
  plan(tab, [mesmo], ["Yellow", "Blue"])
  click_each(tab, ["Run the press", "Open for day 2", "Wall", "{mesmo}, ordered on day 1"])
  expect tab.count(css(".turning")) == 0
  expect_stripes(tab, "#disc", (0.15, 0.85), [(255, 226, 20), (20, 136, 51), (20, 150, 224)])
}
