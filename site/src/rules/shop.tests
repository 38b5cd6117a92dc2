import ./job { Job }
import ./samples { lay_out, lolly_job, mesmo_job, snails_job, stocked_shop, suds_job }

fn first_day_with(jobs: [Job], inks: [Ink]) -> Shop {
  var shop = Shop(7)
  lay_out(edit shop, jobs, inks)
  shop
}

// The fees are $60, $36 and $95, and Lolly tips $23. Three inks cost $15 + 3 × $10 + 3 × $18.
fn after_a_good_day() -> Shop {
  var shop = first_day_with([mesmo_job, snails_job, lolly_job], [:blue, :yellow, :pink])
  expect shop.print(shop.preview())
  shop
}

test "three customers share one bill" {
  shop = after_a_good_day()
  expect shop.books.cash == 60 + 214 - 99
  expect (shop.day, shop.stars, shop.wall.size) == (2, 4, 3)
  expect shop.press.drums == [some(:pink)] and shop.shelf.chosen.is_empty()
  expect shop.jobs.docket().is_empty()
}

test "a rejected poster earns nothing, and the run is still paid for" {
  var shop = first_day_with([mesmo_job, snails_job], [:yellow, :blue])
  expect shop.print(shop.preview())
  expect shop.books.cash == 60 + 75 - 71 and shop.stars == 0
}

test "a run leaves the other accepted jobs as they were" {
  var shop = first_day_with([mesmo_job], [:yellow, :blue])
  for job in [snails_job, suds_job] { expect shop.accept(job.id) }
  waiting = shop.jobs.at(:accepted)
  expect shop.print(shop.preview())
  expect shop.jobs.at(:accepted) == waiting and shop.jobs.docket().size == 2
  expect not shop.hand_back(snails_job.id)
}

test "a preview can't be printed twice, or after the plan has changed" {
  var shop = first_day_with([mesmo_job], [:yellow, :blue])
  stale = shop.preview()
  shop.reorder_ink(:blue, 0)
  expect not shop.print(stale)
  fresh = shop.preview()
  expect shop.print(fresh)
  expect not shop.print(fresh)
  expect shop.books.runs.size == 1
}

test "the press won't run with no posters, no inks or a bill that can't be paid" {
  expect refusal_to_print(first_day_with([], [:blue]).preview(), 60) == :no_posters
  expect refusal_to_print(first_day_with([mesmo_job], []).preview(), 60) == :no_inks
  doomed = first_day_with([suds_job], [:yellow, :blue]).preview()
  expect refusal_to_print(doomed, 70) == :no_money and refusal_to_print(doomed, 71) is none
}

test "an accepted job that's missed costs a star, and an offer that's ignored costs none" {
  var shop = after_a_good_day()
  job = shop.jobs.at(:offered)[0]
  shop.accept(job.id)
  while shop.day < job.due_on { shop.close_early() }
  expect shop.stars == 4
  shop.close_early()
  expect shop.stars == 3 and shop.jobs.docket().is_empty()
}

test "three jobs that are missed on one day cost three stars, or as many as there are" {
  stars = each(0, 2, 5)
  var shop = stocked_shop(opening_offers(), stars: stars)
  for job in [mesmo_job, snails_job, lolly_job] { expect shop.accept(job.id) }
  expect shop.put_on_sheet(lolly_job.id)
  for _ in 0..3 { shop.close_early() }
  expect shop.stars == if stars == 5 { 2 } else { 0 }
}

test "an ink can be used once it's bought, and can't be bought twice" {
  var shop = after_a_good_day()
  shop.toggle_ink(:aqua)
  expect shop.shelf.chosen.is_empty()
  expect shop.buy_ink(:aqua) and not shop.buy_ink(:aqua) and not shop.buy_twin_press()
  shop.toggle_ink(:aqua)
  expect shop.shelf.chosen == [:aqua] and shop.books.cash == 85
}

test "a can is sold for half of its price, once, and only if it was bought" {
  (ink, paid) = each((Ink.aqua, 45), (Ink.gold, 200), (Ink.blue, 0), (Ink.violet, 0))
  var shop = stocked_shop([], bought: [:aqua, :gold])
  expect shop.sell_ink(ink) == (paid > 0) and not shop.sell_ink(ink)
  expect shop.books.cash == 1000 + paid and shop.books.cans_sold == paid
  expect shop.shelf.owned.has(ink) == (ink == :blue)
}

test "a run takes five inks at most, and they can be put in any order" {
  var shelf = Shelf()
  for ink in Ink.all {
    shelf.stock(ink)
    shelf.toggle(ink)
  }

  shelf.reorder(:yellow, 2)
  shelf.toggle(:aqua)
  expect shelf.chosen == [:pink, :blue, :yellow, :orange]
}

test "a shop reads back as it was saved" {
  shop = after_a_good_day()
  expect json.try_decode<Shop>(json.encode(shop)) == shop
}

// A save that breaks a claim of its types is thrown away, so a new claim could cost players their
// shops. Job 31 in this one was handed back a day late, which that release allowed.
const first_release: [u8] = embed "saves/first_release.json"

test "a shop that the first release saved can still be played" {
  var shop = json.decode<Shop>(first_release.utf8_lossy())
  expect (shop.day, shop.stars, shop.books.cash, shop.wall.size) == (4, 8, 149, 7)
  expect shop.jobs.docket().map(staged => staged.job.id) == [30, 40]
  expect shop.diary.running.is_empty() and shop.diary.proposals.is_empty()
  expect shop.books.cans_sold == 0
  shop.close_early()
  expect shop.jobs.at(:offered).map(job => job.id) == [50, 51, 52, 53]
}
