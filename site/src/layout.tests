// What's in view on a laptop and on a phone, in the busiest shop.
import json
import test_tabs { BrowserTab, css, open_tab }
import ./playing { lolly, mesmo, open_saved, snails, suds }
import ./rules/client { Client }
import ./rules/diary {
  after_printing, close_until, flyers, lay_out, print_jobs, reprints, sign_all,
}
import ./rules/job { Job }
import ./rules/samples { sample_job }
import ./rules/shop { Shop, replace_offers }

with test_tabs

fn offer_four_flyers(edit shop: Shop) -> List<Job> {
  jobs = List.filled_by(4, at => Job {
    ..sample_job(id: 10 * shop.day + at),
    client: Client.all[10 + at],
    offered_on: shop.day,
    due_on: shop.day + 1,
  })

  replace_offers(edit shop, jobs)
  jobs
}

// Twelve cans, five passes, four proposals, and six flyers on the sheet, two of them with bonuses.
pub fn open_busiest(width: Int, height: Int) -> BrowserTab {
  var shop = after_printing(flyers(2))
  expect shop.buy_twin_press()
  sign_all(edit shop)
  for day in [4, 6] {
    close_until(edit shop, day)
    print_jobs(edit shop, reprints(shop), [:yellow])
  }

  delights = offer_four_flyers(edit shop)
  print_jobs(edit shop, delights, [:yellow, :emerald, :midnight])
  offers = offer_four_flyers(edit shop)
  lay_out(edit shop, offers + reprints(shop), [:yellow, :midnight, :emerald, :scarlet, :gold])
  tab = open_saved(json.encode(shop))
  tab.resize(width, height)
  expect [".cans button", ".layer", "#proposals .job", ".on-sheet", ".reprint"].map(
    part => Int(tab.count(css(part)))
  ) == [12, 5, 4, 6, 2]
  tab
}

fn expect_in_view(tab: BrowserTab, target: Str, width: F64, height: F64) {
  boxes = tab.bounding_boxes(target)
  expect not boxes.is_empty()
  for box in boxes {
    expect 0.0 <= box.x < box.x + box.width <= width and 0.0 <= box.y < box.y + box.height <= height
  }
}

test "on a laptop, the profit and the button that runs the press need no scrolling" {
  set_time_limit(2m)
  tab = open_busiest(1366, 768)
  for target in [css("h1"), css("#bill .total"), css("#star-change"), "Run the press"] {
    expect_in_view(tab, target, 1366.0, 768.0)
  }
}

test "accepted offers leave no boxes at the counter, and a double click accepts only one" {
  tab = open_tab("/")
  tab.resize(1366, 768)
  tab.double_click("Accept {mesmo}")
  expect tab.count(css(".offers > li")) == 3
  for client in [snails, lolly, suds] { tab.click("Accept {client}") }
  expect tab.bounding_box(css("#counter")).height < 40.0
  expect tab.is_visible("You've accepted all of today's offers.")
}
