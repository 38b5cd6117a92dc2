// What a ticket tells the player to print with, or to buy.
import test_tabs { BrowserTab, css }
import ./playing { click_each, close_early, mesmo, open_shop, plan }
import ./rules/color { rgb }
import ./rules/ink { Ink, paper }
import ./rules/job { Job }
import ./rules/museum { mural_job }
import ./rules/samples { ballet_job, flyers, lay_out, stocked_shop }

with test_tabs

fn open_with(job: Job, bought: [Ink]) -> BrowserTab {
  open_shop(stocked_shop([job], bought: bought))
}

fn hinted_inks(tab: BrowserTab) -> List<Text> { tab.texts(css(".hint .ink-name")) }

// The ticket has to name just these inks, and its own order of them has to satisfy the client.
fn follow_ticket(tab: BrowserTab, client: Str, inks: [Text]) {
  hinted = hinted_inks(tab)
  expect tab.has_text(css(".hint"), "Try") and hinted.sorted() == inks.sorted()
  plan(tab, [client], hinted.map(ink => ink[..]))
  expect tab.texts(css("#docket .stamp")) is ["Satisfied"] | ["Delighted"]
}

// The cans that the supplier marks as wanted.
fn wanted_cans(tab: BrowserTab) -> List<Text> {
  tab.click("Supplier")
  Ink.all.filter(ink => tab.count(css("#{ink.name} .badge")) > 0).map(ink => ink.label.text())
}

const ballet = "Ballet Pirouette"

test "a ticket says to try four inks from the shelf, and no can is wanted" {
  tab = open_with(ballet_job(), [:aqua, :orange, :violet])
  follow_ticket(tab, ballet, ["Aqua", "Orange", "Blue", "Violet"])
  expect wanted_cans(tab).is_empty()
}

test "a ticket says to try five inks from the shelf, in the same order after a reload" {
  tab = open_with(ballet_job(), [:aqua, :violet])
  hinted = hinted_inks(tab)
  follow_ticket(tab, ballet, ["Yellow", "Pink", "Blue", "Aqua", "Violet"])
  tab.reload()
  expect hinted_inks(tab) == hinted
}

test "a new can shortens a ticket's run" {
  tab = open_with(ballet_job(), [:aqua, :violet])
  click_each(tab, ["Supplier", "Buy Midnight for $230", "Press room"])
  follow_ticket(tab, ballet, ["Aqua", "Midnight"])
}

test "a ticket calls for cans when the shelf won't do, and those are wanted" {
  tab = open_with(ballet_job(), [])
  expect tab.has_text(css(".hint"), "Calls for a can of")
  expect hinted_inks(tab) == ["Aqua", "Midnight"] and wanted_cans(tab) == ["Aqua", "Midnight"]
}

test "the museum's ticket calls for the cheapest cans, and those are wanted" {
  tab = open_with(mural_job(1), [])
  cans: List<Text> = ["Aqua", "Lilac", "Scarlet"]
  expect tab.has_text(css(".hint"), "Calls for a can of") and hinted_inks(tab).sorted() == cans
  expect wanted_cans(tab).sorted() == cans
}

test "with every ink but Lilac and Gold, the museum calls for Lilac alone" {
  tab = open_with(mural_job(1), Ink.all.filter(ink => ink != :lilac and ink != :gold))
  expect tab.has_text(css(".hint"), "Calls for a can of")
  expect hinted_inks(tab) == ["Lilac"] and wanted_cans(tab) == ["Lilac"]
}

test "with Aqua, Lilac and Scarlet, the museum's ticket gives a run that wins" {
  tab = open_with(mural_job(1), [:aqua, :lilac, :scarlet])
  expect wanted_cans(tab).is_empty()
  tab.click("Press room")
  follow_ticket(tab, "Museum of Seeing", ["Yellow", "Blue", "Aqua", "Lilac", "Scarlet"])
  click_each(tab, ["Run the press", "Skip"])
  expect tab.has_text(css("#plaque"), "You've won!")
}

// No client asks for this green, but a save that was edited could.
test "a ticket doesn't say to try anything when nothing would do" {
  tab = open_with(Job { ..ballet_job(), colors: [paper, rgb(0, 255, 0)] }, [])
  expect tab.texts(css(".hint")) == ["No run of your inks will do"]
  expect wanted_cans(tab).is_empty()
}

// A full docket and counter. With every ink but Aqua, each job takes the longest search.
fn open_with_ten_jobs(bought: [Ink]) -> BrowserTab {
  colors = [paper, rgb(40, 30, 40), Ink.yellow.color, Ink.aqua.color].list()
  jobs = List.filled_by(9, id => Job { ..ballet_job(), id, colors }) + [mural_job(1)]
  var shop = stocked_shop(jobs, bought: bought)
  for job in jobs.last_items(6) { expect shop.accept(job.id) }
  open_shop(shop)
}

// To time it, pass this test to `stet profile`.
test "ten jobs that eleven inks can't print each call for the twelfth" {
  set_time_limit(2m)
  tab = open_with_ten_jobs(Ink.all.filter(ink => ink != :aqua))
  expect hinted_inks(tab) == List.filled(10, "Aqua")
  tab.click("Supplier")
  expect tab.texts(css(".badge")) == ["Wanted for 10 jobs"]
  tab.click("Press room")
  expect tab.count(css(".hint.bad")) == 10
  close_early(tab)
  expect tab.count(css("#docket .hint.bad")) == 6
}

// To time it, pass this test to `stet profile`.
test "selling the can that every job needs changes all ten hints" {
  set_time_limit(2m)
  tab = open_with_ten_jobs(Ink.all)
  expect tab.count(css(".hint.bad")) == 0
  click_each(tab, ["Supplier", "Sell Aqua for $45", "Sell the can"])
  expect tab.texts(css(".badge")) == ["Wanted for 10 jobs"]
  tab.click("Press room")
  expect hinted_inks(tab) == List.filled(10, "Aqua")
}

// The most proposals that a day can have, and the mural, on the largest shelf. To time it, pass
// this test to `stet profile`.
test "six proposals that each take five of twelve inks all get their hints" {
  set_time_limit(2m)
  colors =
    [Ink.aqua.over(Ink.lilac.color), Ink.yellow.color, Ink.peach.color, Ink.pink.color].list()
  jobs = flyers(6).map(job => Job { ..job, colors, tolerance: 40 })
  var shop = stocked_shop(jobs, stars: 95)
  lay_out(edit shop, jobs, [:yellow, :pink, :peach, :lilac, :aqua])
  tab = open_shop(shop)
  click_each(tab, ["Run the press", "Skip", "Open for day 2", "Sign with {mesmo}"])
  expect tab.texts(css(":is(#proposals, #diary) .hint"))
    == List.filled(6, "Try Yellow › Pink › Peach › Lilac › Aqua")
}
