// Whole games, played by a printer who follows the hints and never plans ahead.
import ./ink { Ink }
import ./job { Job }
import ./poster { Poster }
import ./run { Run }
import ./samples { edit_save, empty_the_till, hint_for, replace_offers }
import ./sheet
import ./shelf { most_inks }
import ./shop { Shop }

// The inks of each group of offers that could be printed together.
fn ink_choices(shop: Shop) -> List<List<Ink>> {
  var choices: List<List<Ink>> = [[]]
  for job in shop.jobs.at(:offered) {
    hint = hint_for(job, shop.shelf.owned) else continue
    if not hint.all(ink => shop.shelf.owned.has(ink)) { continue }
    choices += choices.map(inks => inks + hint.filter(ink => not inks.has(ink)))
  }

  choices.filter(inks => inks.size <= most_inks)
}

fn fill_sheet(shop: Shop, inks: [Ink]) -> Run {
  var jobs = List<Job>(), room = sheet.cells
  for job in shop.jobs.at(:offered).sorted_by(job => -job.fee) {
    if job.format.cells() > room or Poster(job, inks).verdict() == :rejected { continue }
    room -= job.format.cells()
    jobs.push(job)
  }

  Run(jobs, inks, shop.press)
}

fn work_a_day(edit shop: Shop) {
  for ink in Ink.all { shop.buy_ink(ink) }
  if shop.shelf.owned.size == Ink.all.size { shop.buy_twin_press() }
  best = ink_choices(shop).map(inks => fill_sheet(shop, inks)).max_by(run => run.profit())
    else panic("there's always the choice of no inks")
  if best.profit() <= 0 { return shop.close_early() }

  for poster in best.posters {
    expect shop.accept(poster.job.id) and shop.put_on_sheet(poster.job.id)
  }

  for ink in best.inks { shop.toggle_ink(ink) }
  expect shop.print(shop.preview())
}

pub fn played_until(seed: u32, day: Int) -> Shop {
  var shop = Shop(seed)
  while shop.day < day and shop.won_on is none { work_a_day(edit shop) }
  shop
}

test "the game can be won in under two months, but not in under two weeks" {
  set_time_limit(2m)
  shop = played_until(each(1, 2, 3, 4, 5, 6), 60)
  expect 14 <= (shop.won_on else 60) < 60
}

// With nothing in the till, a run has to pay for itself.
test "a shop with an empty till and its first inks makes a profit within three weeks" (
  seed: u32,
  stars: u8,
) {
  set_time_limit(2m)
  var shop = Shop(seed)
  replace_offers(edit shop, [])
  empty_the_till(edit shop)
  edit_save(edit shop, save => save.stars = stars)
  while shop.books.runs.is_empty() and shop.day <= 21 { work_a_day(edit shop) }
  expect shop.books.cash > 0
}
