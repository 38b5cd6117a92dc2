// What's in view, in the press room and in the dialogs, in windows of many sizes.
import json
import random
import test_tabs { BrowserTab, css, open_blank_tab, open_tab, wait }
import ./playing { accept, click_each, close_early, lolly, mesmo, open_shop, plan, snails, suds }
import ./rules/client { Client }
import ./rules/job { Job }
import ./rules/job_ids { offer_id }
import ./rules/samples {
  after_printing, close_until, flyers, lay_out, print_jobs, replace_offers, reprints, sample_job,
  sign_all, stocked_shop,
}
import ./rules/shop { Shop }

with test_tabs

type WindowSize = (Int, Int)

const laptop = (1366, 768)
const phone = (390, 800)

// Whether the target is there, and all of it shows. It has to be within the window, the page and
// any dialog that's open, since a dialog scrolls too.
fn is_in_view(tab: BrowserTab, target: Str, window: WindowSize) -> Bool {
  var left = 0.0, top = 0.0, right = F64(window.0), bottom = F64(window.1)
  for frame in tab.bounding_boxes(css("html, dialog")) {
    left = max(left, frame.x)
    top = max(top, frame.y)
    right = min(right, frame.x + frame.width)
    bottom = min(bottom, frame.y + frame.height)
  }

  boxes = tab.bounding_boxes(target)
  not boxes.is_empty()
    and boxes.all(box => left <= box.x < box.x + box.width <= right)
    and boxes.all(box => top <= box.y < box.y + box.height <= bottom)
}

fn offer_four_flyers(edit shop: Shop) -> List<Job> {
  jobs = List.filled_by(4, at => Job {
    ..sample_job(id: offer_id(shop.day, at)),
    client: Client.all[10 + at],
    offered_on: shop.day,
    due_on: shop.day + 1,
  })

  replace_offers(edit shop, jobs)
  jobs
}

// Twelve cans, five passes, four proposals, and six flyers on the sheet, two of them with bonuses.
fn open_busiest(window: WindowSize) -> BrowserTab {
  var shop = after_printing(flyers(2))
  expect shop.buy_twin_press()
  sign_all(edit shop)
  for day in [4, 6] {
    close_until(edit shop, day)
    print_jobs(edit shop, reprints(shop), [:yellow])
  }

  delights = offer_four_flyers(edit shop)
  print_jobs(edit shop, delights, [:yellow, :emerald, :midnight])
  offers = offer_four_flyers(edit shop)
  lay_out(edit shop, offers + reprints(shop), [:yellow, :midnight, :emerald, :scarlet, :gold])
  tab = open_shop(shop)
  tab.resize(window.0, window.1)
  expect [".cans button", ".layer", "#proposals .job", ".on-sheet", ".reprint"].map(
    part => Int(tab.count(css(part)))
  ) == [12, 5, 4, 6, 2]
  tab
}

test "on a laptop, the profit and the button that runs the press need no scrolling" {
  set_time_limit(2m)
  tab = open_busiest(laptop)
  for target in [css("h1"), css("#bill .total"), css("#star-change"), "Run the press"] {
    expect is_in_view(tab, target, laptop)
  }
}

test "accepted offers leave no boxes at the counter, and a double click accepts only one" {
  tab = open_tab("/")
  tab.resize(laptop.0, laptop.1)
  tab.double_click("Accept {mesmo}")
  expect tab.count(css(".offers > li")) == 3
  accept(tab, [snails, lolly, suds])
  expect tab.bounding_box(css("#counter")).height < 40.0
  expect tab.is_visible("You've accepted all of today's offers.")
}

fn expect_verdicts_in_view(tab: BrowserTab, verdict: Text) {
  expect tab.texts(css("#verdicts .stamp")) == List.filled(6, verdict)
  expect is_in_view(tab, css("#verdicts .stamp"), phone)
}

test "on a phone, all six verdicts are in view while a can is tapped or a pass is moved" {
  set_time_limit(2m)
  tab = open_busiest(phone)
  plan(tab, [], ["Yellow"])
  expect_verdicts_in_view(tab, "Rejected")
  plan(tab, [], ["Yellow"])
  for _ in 0..4 {
    tab.click("Print Yellow earlier")
    expect_verdicts_in_view(tab, "Delighted")
  }

  // One screen holds them with every can and every pass, and they stay as the page scrolls on.
  tab.scroll_by(css("html"), 0.0, tab.bounding_box(css("#verdicts")).y - 1.0)
  expect is_in_view(tab, css("#verdicts, .cans button, .layer"), phone)
  expect not tab.bounding_box(css("#verdicts")).overlaps(tab.bounding_box(css(".cans")))
  tab.scroll_by(css("html"), 0.0, 1000.0)
  expect_verdicts_in_view(tab, "Delighted")
}

test "a phone's verdicts are those of the posters on the sheet, each with its worst gap" {
  tab = open_tab("/")
  tab.resize(phone.0, phone.1)
  tab.click("Accept {lolly}")
  plan(tab, [mesmo, snails], ["Yellow", "Blue"])
  expect tab.texts(css("#verdicts span"))
    == ["{mesmo} $60", "3.4 of 9.0", "Delighted", "{snails} $36", "11.7 of 10.0", "Rejected"]
}

test "on a laptop, all of the help is in view" {
  tab = open_tab("/")
  tab.resize(laptop.0, laptop.1)
  tab.click("How to play")
  expect is_in_view(tab, css(".rules, .help button"), laptop)
}

fn expect_passes_in_view(tab: BrowserTab, passes: Int, window: WindowSize) {
  for pass in 1..=passes {
    expect tab.has_text(css("dialog h2"), "Pass {pass} of")
    expect is_in_view(tab, css("#printed"), window)
    expect is_in_view(tab, "Skip", window)
    wait(1110ms)
  }
}

fn expect_results_below_sheet(tab: BrowserTab, posters: Int, window: WindowSize) {
  expect tab.is_visible("Hot off the press") and is_in_view(tab, css("#printed"), window)
  verdicts = List.filled_by(posters, at => ".results > ul > li:nth-child({at + 1}) .stamp")
  for part in verdicts + [".results .total", "#news", "dialog footer button"] {
    for _ in 0..10 {
      if is_in_view(tab, css(part), window) { break }
      tab.scroll_by(css("dialog"), 0.0, 150.0)
    }

    expect is_in_view(tab, css(part), window)
  }
}

test "on a phone held sideways, five posters are printed in view" {
  set_time_limit(2m)
  window = each((844, 390), (667, 375), (1366, 600))
  tab = open_tab("/")
  tab.resize(window.0, window.1)
  accept(tab, [mesmo, snails, suds])
  close_early(tab)
  small = tab.texts(css("#counter .job")).filter(ticket => not ticket.contains("Broadsheet"))
  for ticket in small.first_items(2) { tab.click("Accept {ticket.cut('$').0.trim()}") }
  for at in 1..=5 { tab.click(css("#docket .job:nth-child({at}) button.small")) }
  plan(tab, [], ["Blue", "Yellow", "Pink"])
  click_each(tab, ["Run the press", "Print anyway"])
  expect_passes_in_view(tab, 3, window)
  expect_results_below_sheet(tab, 5, window)
  tab.click("Open for day 3")
}

type Watching = to_the_end | skipped | without_motion

// The first pass has the longest title that there is, and a touch screen has the largest buttons.
fn start_run(window: WindowSize, posters: Size, watching: Watching) -> BrowserTab {
  jobs = flyers(posters)
  var shop = stocked_shop(jobs.first_items(4))
  for job in jobs.first_items(4) { expect shop.accept(job.id) }
  replace_offers(edit shop, jobs[min(4, posters)..])
  expect shop.buy_twin_press()
  lay_out(edit shop, jobs, [:midnight, :emerald, :yellow])
  tab = open_blank_tab()
  tab.add_touch_screen()
  tab.resize(window.0, window.1)
  tab.set_reduced_motion(watching == :without_motion)
  tab.store(:local, "shop", json.encode(shop))
  tab.visit("/")
  tab.click("Run the press")
  tab
}

fn expect_run_in_view(window: WindowSize, posters: Size, watching: Watching) {
  tab = start_run(window, posters, watching)
  match watching {
    :to_the_end => expect_passes_in_view(tab, 2, window)
    :skipped => {
      expect_passes_in_view(tab, 1, window)
      tab.click("Skip")
    }
    :without_motion => {}
  }

  expect_results_below_sheet(tab, posters, window)
}

test "six flyers are printed in view in the tightest windows, however they're watched" {
  set_time_limit(2m)
  window = each((320, 320), (800, 320), (801, 320), (844, 390), (667, 375), (1366, 600))
  expect_run_in_view(window, 6, each(Watching.all))
}

// Each run opens a page, so this draws a dozen, and not the hundreds that parameters would.
test "any run is printed in view in any window" {
  set_time_limit(2m)
  round = each(0..12)
  var rng = random.new(round)
  window = (320 + rng.below(1100), 320 + rng.below(500))
  expect_run_in_view(window, 1 + round / 2, Watching.all[round % 3])
}

test "the sheet and Skip stay in view as the window changes during a pass" {
  set_time_limit(2m)
  tab = start_run((1280, 800), each(1, 6), :to_the_end)
  for width in [320, 400, 480, 481, 640, 800, 801, 1000, 1144, 1920] {
    for height in [320, 360, 430, 500, 501, 600, 700, 1080] {
      tab.resize(width, height)
      expect is_in_view(tab, css("#printed"), (width, height))
      expect is_in_view(tab, "Skip", (width, height))
    }
  }
}

test "a poster on the wall opens in view, though its buttons are below it" {
  set_time_limit(2m)
  window = each((844, 390), (667, 375), (320, 320))
  tab = open_shop(after_printing(flyers(1)))
  tab.resize(window.0, window.1)
  click_each(tab, ["Wall", "{mesmo}, ordered on day 1"])
  expect is_in_view(tab, css("#poster"), window)
}
