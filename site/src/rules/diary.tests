// Standing orders, played on a whole shop.
import ./client { Client }
import ./color { rgb }
import ./ink { Ink, paper }
import ./job { Job }
import ./offers { commission }
import ./samples { sample_job }
import ./shop { Shop, stocked_shop }

// Puts these jobs on the sheet, from the counter or the docket, and picks the inks.
pub fn lay_out(edit shop: Shop, jobs: [Job], inks: [Ink]) {
  for job in jobs {
    shop.accept(job.id)
    expect shop.put_on_sheet(job.id)
  }

  for ink in inks { shop.toggle_ink(ink) }
}

pub fn print_jobs(edit shop: Shop, jobs: [Job], inks: [Ink]) {
  lay_out(edit shop, jobs, inks)
  expect shop.print(shop.preview())
}

// Day 2, when Mesmo and Lolly's each propose a standing order.
pub fn courted_shop() -> Shop {
  var shop = Shop(7)
  offers = shop.orders.jobs_at(:offered)
  print_jobs(edit shop, [offers[0], offers[2]], [:yellow, :pink, :blue])
  shop
}

// Day 2, after these jobs were printed in yellow.
pub fn after_printing(jobs: [Job]) -> Shop {
  var shop = stocked_shop(jobs)
  print_jobs(edit shop, jobs, [:yellow])
  shop
}

// A yellow flyer for each of the first few clients.
pub fn flyers(count: Size) -> List<Job> {
  List.filled_by(count, id => Job { ..sample_job(id: id), client: Client.all[id] })
}

fn proposed_ids(shop: Shop) -> List<Int> { shop.diary.proposals.map(order => order.first.job.id) }

test "a proposal asks for the colors that were printed, within half of the tolerance" {
  shop = courted_shop()
  [mesmo, lolly] = shop.diary.proposals.map(order => order.terms()) else panic("there are two")
  expect (mesmo.format, mesmo.fee, mesmo.tolerance) == (:banner, 60, 45)
  expect mesmo.colors == [rgb(255, 226, 20), rgb(20, 136, 51), rgb(20, 150, 224)]
  expect (lolly.format, lolly.fee, lolly.tolerance) == (:broadsheet, 95, 50)
  expect lolly.colors == [rgb(255, 84, 168), rgb(255, 226, 20), rgb(255, 76, 38), paper]
  expect shop.diary.proposals.all(order => order.days() == [4, 6, 8])
}

test "a proposal lasts a day, and is signed once" {
  var shop = courted_shop()
  proposals = copy shop.diary.proposals
  expect shop.sign(proposals[0]) and not shop.sign(proposals[0])
  shop.end_day()
  expect not shop.sign(proposals[1]) and shop.diary.running == [proposals[0]]
  expect (shop.books.cash, shop.stars, shop.places_used()) == (154, 4, 1)
}

test "a client proposes their dearest delight, or on a tie the one that was offered first" {
  (fee, chosen) = each((49, 1), (50, 1), (51, 2))
  satisfying = Job { ..sample_job(id: 3, color: rgb(250, 214, 44), tolerance: 40), fee: 99 }
  shop = after_printing([Job { ..sample_job(id: 2), fee }, sample_job(id: 1), satisfying])
  expect shop.wall[2].verdict() == :satisfied and proposed_ids(shop) == [chosen]
}

test "a mural that delights the museum brings no proposal" {
  shop = after_printing([Job { ..commission(1), colors: [paper, Ink.yellow.color] }])
  expect shop.wall[0].verdict() == :delighted and shop.diary.proposals.is_empty()
}

test "a shop holds two standing orders, and each takes a place on the docket" {
  var shop = after_printing(flyers(3))
  proposals = copy shop.diary.proposals
  expect shop.sign(proposals[2]) and shop.sign(proposals[0]) and not shop.sign(proposals[1])
  for job in shop.orders.jobs_at(:offered) { expect shop.accept(job.id) }
  shop.end_day()
  for job in shop.orders.jobs_at(:offered) { expect not shop.accept(job.id) }
}
