// Standing orders, played on a whole shop.
import ./color { rgb }
import ./ink { Ink, paper }
import ./job { Job }
import ./museum { mural_job }
import ./samples {
  after_printing, close_until, courted_shop, empty_the_till, flyers, lay_out, print_jobs, reprints,
  sample_job, shop_that_needs_aqua, sign_all, stocked_shop,
}
import ./shop { Shop }

fn proposed_ids(shop: Shop) -> List<Int> { shop.diary.proposals.map(order => order.first.job.id) }

test "a proposal asks for the colors that were printed, within half of the tolerance" {
  shop = courted_shop()
  [mesmo, lolly] = shop.diary.proposals.map(order => order.terms()) else panic("there are two")
  expect (mesmo.format, mesmo.fee, mesmo.tolerance) == (:banner, 60, 45)
  expect mesmo.colors == [rgb(255, 226, 20), rgb(20, 136, 51), rgb(20, 150, 224)]
  expect (lolly.format, lolly.fee, lolly.tolerance) == (:broadsheet, 95, 50)
  expect lolly.colors == [rgb(255, 84, 168), rgb(255, 226, 20), rgb(255, 76, 38), paper]
  expect shop.diary.proposals.all(order => order.days() == [4, 6, 8])
}

test "a proposal lasts a day, and is signed once" {
  var shop = courted_shop()
  proposals = copy shop.diary.proposals
  expect shop.sign(proposals[0]) and not shop.sign(proposals[0])
  shop.close_early()
  expect not shop.sign(proposals[1]) and shop.diary.running == [proposals[0]]
  expect (shop.books.cash, shop.stars, shop.places_used()) == (154, 4, 1)
}

test "a client proposes their dearest delight, or on a tie the one that was offered first" {
  (fee, chosen) = each((49, 1), (50, 1), (51, 2))
  satisfying = Job { ..sample_job(id: 3, color: rgb(250, 214, 44), tolerance: 40), fee: 99 }
  shop = after_printing([Job { ..sample_job(id: 2), fee }, sample_job(id: 1), satisfying])
  expect shop.wall[2].verdict() == :satisfied and proposed_ids(shop) == [chosen]
}

test "a mural that delights the museum brings no proposal" {
  shop = after_printing([Job { ..mural_job(1), colors: [paper, Ink.yellow.color] }])
  expect shop.wall[0].verdict() == :delighted and shop.diary.proposals.is_empty()
}

test "a shop holds two standing orders, and each takes a place on the docket" {
  var shop = after_printing(flyers(3))
  proposals = copy shop.diary.proposals
  expect shop.sign(proposals[2]) and shop.sign(proposals[0]) and not shop.sign(proposals[1])
  for job in shop.jobs.at(:offered) { expect shop.accept(job.id) }
  shop.close_early()
  for job in shop.jobs.at(:offered) { expect not shop.accept(job.id) }
}

test "a reprint joins the docket on its day, can't be handed back, and changes no offer" {
  var shop = courted_shop(), unsigned = courted_shop()
  sign_all(edit shop)
  close_until(edit shop, 3)
  expect reprints(shop).is_empty()
  close_until(edit shop, 4)
  close_until(edit unsigned, 4)
  expect shop.jobs.at(:offered) == unsigned.jobs.at(:offered)
  expect reprints(shop).size == 2 and shop.places_used() == 2
  for at, job in reprints(shop) {
    first = copy shop.wall[at].job
    expect (job.format, job.design, job.fee) == (first.format, first.design, first.fee)
    expect job.due_on == 4 and not shop.hand_back(job.id)
  }
}

test "both reprints find room on a docket that's full" {
  waiting = List.filled_by(4, at => Job { ..sample_job(id: 5 + at), due_on: 4 })
  var shop = stocked_shop(flyers(2) + waiting)
  for job in waiting { expect shop.accept(job.id) }
  print_jobs(edit shop, flyers(2), [:yellow])
  sign_all(edit shop)
  expect shop.is_docket_full()
  close_until(edit shop, 4)
  expect reprints(shop).size == 2 and shop.places_used() == 6
}

// Mesmo has signed for days 4, 6 and 8, and has another job waiting, which is returned too.
fn with_a_second_job() -> (Shop, Job) {
  second = Job { ..sample_job(id: 2), due_on: 9 }
  var shop = stocked_shop([sample_job(), second], stars: 5)
  expect shop.accept(second.id)
  print_jobs(edit shop, [sample_job()], [:yellow])
  sign_all(edit shop)
  (shop, second)
}

test "a client proposes again only once their standing order has ended" {
  (day, proposals) = each((3, 0), (4, 0), (8, 1))
  (signed, second) = with_a_second_job()
  var shop = signed
  while shop.day <= day {
    jobs = reprints(shop) + [second].filter(_ => shop.day == day)
    if jobs.is_empty() { shop.close_early() } else { print_jobs(edit shop, jobs, [:yellow]) }
  }

  expect proposed_ids(shop) == List.filled(proposals, second.id)
}

test "another job for the same client doesn't stand in for a reprint" {
  (signed, second) = with_a_second_job()
  var shop = signed
  close_until(edit shop, 4)
  print_jobs(edit shop, [second], [:yellow])
  expect shop.stars == 7 + 2 - 3 and shop.diary.running.is_empty()
  expect proposed_ids(shop) == [second.id]
}

test "a rejected reprint costs four stars, and no more come" {
  var shop = with_a_second_job().0
  close_until(edit shop, 4)
  print_jobs(edit shop, reprints(shop), [:blue])
  close_until(edit shop, 6)
  expect shop.stars == 7 - 4 and reprints(shop).is_empty() and shop.places_used() == 1
}

test "only the third reprint pays the bonus, with no tip on it, and not if it's rejected" {
  (last_ink, last_row) = each((Ink.yellow, (62, 100)), (Ink.blue, (0, 0)))
  var shop = after_printing(flyers(1))
  sign_all(edit shop)
  for day in [4, 6, 8] {
    close_until(edit shop, day)
    print_jobs(edit shop, reprints(shop), [if day == 8 { last_ink } else { :yellow }])
  }

  rows = shop.books.runs.last_items(3).map(row => (Int(row.takings), Int(row.bonuses)))
  expect rows == [(62, 0), (62, 0), last_row] and shop.diary.running.is_empty()
}

// The three inks cost $99, and the fee and the tip come to $62.
test "with an empty till, a dear run is refused until the bonus helps to pay for it" {
  var shop = after_printing(flyers(1))
  sign_all(edit shop)
  for day in [4, 6, 8] {
    close_until(edit shop, day)
    var broke = copy shop
    empty_the_till(edit broke)
    lay_out(edit broke, reprints(shop), [:pink, :blue, :yellow])
    expect broke.print(broke.preview()) == (day == 8)
    expect broke.books.cash == if day == 8 { 63 } else { 0 }
    print_jobs(edit shop, reprints(shop), [:yellow])
  }
}

test "a proposal keeps the cans of its first run for its day, and no others" {
  var shop = shop_that_needs_aqua()
  expect not shop.sell_ink(:aqua) and shop.sell_ink(:gold)
  shop.close_early()
  expect shop.sell_ink(:aqua)
}

test "a standing order keeps the cans of its first run until it's finished or broken" {
  last_day = each(4, 8)
  var shop = shop_that_needs_aqua()
  sign_all(edit shop)
  expect shop.sell_ink(:gold)
  while shop.day <= last_day {
    expect not shop.sell_ink(:aqua)
    if last_day == 4 or reprints(shop).is_empty() {
      shop.close_early()
    } else {
      print_jobs(edit shop, reprints(shop), [:yellow, :aqua])
    }
  }

  expect shop.sell_ink(:aqua)
}
