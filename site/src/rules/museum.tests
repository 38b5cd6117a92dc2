// The mural, from its offer to the win.
import ./ink { starting_inks }
import ./samples { all_runs, hint_for, outlay, print_jobs, stocked_shop }
import ./shop { Shop }

fn second_day(stars: Size) -> Shop {
  var shop = stocked_shop([], stars: stars)
  shop.close_early()
  shop
}

fn murals_on_offer(shop: Shop) -> List<Job> {
  shop.jobs.at(:offered).filter(job => job.client == :museum)
}

test "at 90 stars the museum makes the fourth offer, on the terms that README.md gives" {
  expect murals_on_offer(second_day(89)).is_empty()
  mural = second_day(90).jobs.at(:offered)[3]
  expect mural.client == :museum and mural.format.cells() == 8
  expect (mural.fee, mural.tolerance, mural.due_on) == (900, 35, 5)
}

test "the museum offers no second mural until the first has been missed" {
  var shop = second_day(91)
  expect shop.accept(murals_on_offer(shop)[0].id)
  for _ in 0..3 {
    shop.close_early()
    expect murals_on_offer(shop).is_empty() and shop.jobs.docket().size == 1
  }

  shop.close_early()
  expect shop.stars == 90 and murals_on_offer(shop).size == 1 and shop.jobs.docket().is_empty()
}

test "a mural that's rejected doesn't win, and the next one can" {
  var shop = second_day(92)
  print_jobs(edit shop, murals_on_offer(shop), [:lilac, :aqua, :gold, :scarlet])
  expect shop.won_on is none and shop.stars == 90
  print_jobs(edit shop, murals_on_offer(shop), [:lilac, :aqua, :gold, :scarlet, :midnight])
  expect shop.won_on == 3 and shop.stars == 91 and murals_on_offer(shop).is_empty()
}

test "the museum stays away while the shop is back under 90 stars" {
  var shop = second_day(91)
  print_jobs(edit shop, murals_on_offer(shop), [:yellow])
  expect shop.stars == 89 and shop.rank() == :gallery and murals_on_offer(shop).is_empty()
}

test "on every shelf, the museum's hint wins for as little as any run could" {
  set_time_limit(5m)
  mural = mural_job(1)
  winners = all_runs(Ink.all, 5).filter(run => Poster(mural, run).verdict() != :rejected)
  var shelves = [starting_inks].list()
  for ink in Ink.all.filter(can => not starting_inks.has(can)) {
    shelves += shelves.map(shelf => shelf + [ink])
  }

  for shelf in shelves {
    hinted = hint_for(mural, shelf) else panic("there's no hint")
    expect winners.has(hinted)
    expect (outlay(hinted, shelf), hinted.size)
      == winners.map(run => (outlay(run, shelf), run.size)).min()
  }
}

test "the museum's inks satisfy it, and the starting inks don't" {
  expect Poster(mural_job(1), mural_inks).verdict() != :rejected
  expect Poster(mural_job(1), starting_inks).verdict() == :rejected
}
