// The mural, from its offer to the win.
import ./job { Job }
import ./shop { Shop, stocked_shop }

fn second_day(stars: Size) -> Shop {
  var shop = stocked_shop([], stars: stars)
  shop.end_day()
  shop
}

fn murals_on_offer(shop: Shop) -> List<Job> {
  shop.orders.jobs_at(:offered).filter(job => job.client == :museum)
}

test "at 90 stars the museum makes the fourth offer, on the terms that README.md gives" {
  expect murals_on_offer(second_day(89)).is_empty()
  mural = second_day(90).orders.jobs_at(:offered)[3]
  expect mural.client == :museum and mural.format.cells() == 8
  expect (mural.fee, mural.tolerance, mural.due_on) == (900, 35, 5)
}

test "the museum offers no second mural until the first has been missed" {
  var shop = second_day(91)
  expect shop.accept(murals_on_offer(shop)[0].id)
  for _ in 0..3 {
    shop.end_day()
    expect murals_on_offer(shop).is_empty() and shop.orders.docket().size == 1
  }

  shop.end_day()
  expect shop.stars == 90 and murals_on_offer(shop).size == 1 and shop.orders.docket().is_empty()
}
