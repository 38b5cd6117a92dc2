// The jobs, moves and shops that the tests of several files share.
import json { Json }
import ./books { Books, Entry }
import ./client { Client }
import ./color { Color, Gap, rgb }
import ./hint { hints_for }
import ./ink { Ink, paper }
import ./job { Design, Dollars, Format, Job }
import ./jobs { Jobs }
import ./offers { opening_offers }
import ./poster { Poster }
import ./press { Bill }
import ./shelf { Shelf }
import ./shop { Shop }

// The first day's offers.
pub const mesmo_job = opening_offers()[0]
pub const snails_job = opening_offers()[1]
pub const lolly_job = opening_offers()[2]
pub const suds_job = opening_offers()[3]

// A job of $50, due on day 2, in yellow on white unless it's given another color.
pub fn sample_job(
  id: Int = 1,
  format: Format = :flyer,
  color: Color = Ink.yellow.color,
  tolerance: Gap = 80,
) -> Job {
  Job {
    id,
    client: :hypnotist,
    format,
    design: Design { pattern: :whirlpool, variation: 0 },
    colors: [paper, color],
    tolerance,
    fee: 50,
    offered_on: 1,
    due_on: 2,
  }
}

// Aqua and Midnight print it. Without Midnight, its dark blue takes several inks.
pub fn ballet_job() -> Job {
  Job {
    ..sample_job(tolerance: 50),
    client: :ballet,
    colors: [rgb(32, 29, 92), rgb(129, 216, 229), paper],
  }
}

// A yellow flyer for each of the first few clients.
pub fn flyers(count: Size) -> List<Job> {
  List.filled_by(count, id => Job { ..sample_job(id: id), client: Client.all[id] })
}

pub fn reprints(shop: Shop) -> List<Job> {
  shop.jobs.docket().map(staged => staged.job).filter(job => job.is_reprint())
}

// Puts these jobs on the sheet, from the counter or the docket, and picks the inks.
pub fn lay_out(edit shop: Shop, jobs: [Job], inks: [Ink]) {
  for job in jobs {
    shop.accept(job.id)
    expect shop.put_on_sheet(job.id)
  }

  for ink in inks { shop.toggle_ink(ink) }
}

pub fn print_jobs(edit shop: Shop, jobs: [Job], inks: [Ink]) {
  lay_out(edit shop, jobs, inks)
  expect shop.print(shop.preview())
}

// README.md's first day.
pub fn print_first_sheet(edit shop: Shop) {
  print_jobs(edit shop, [mesmo_job, lolly_job], [:yellow, :pink, :blue])
}

pub fn sign_all(edit shop: Shop) {
  for order in copy shop.diary.proposals { expect shop.sign(order) }
}

pub fn close_until(edit shop: Shop, day: Int) {
  while shop.day < day { shop.close_early() }
}

// Only the rules can write a shop's fields, so a test that needs to cheat edits the shop's save.
pub data Save {
  seed: u32,
  jobs: Jobs,
  shelf: Shelf,
  books: Books,
  day: Int,
  stars: Int,
  wall: List<Poster>,
  rest: json.Unknown,
}

Save is Json { jobs as "orders" }

pub fn edit_save(edit shop: Shop, change: fn(edit Save)) {
  var save = json.decode<Save>(json.encode(shop))
  change(edit save)
  shop = json.decode<Shop>(json.encode(save))
}

// Turns today's clients away, and lets these in instead.
pub fn replace_offers(edit shop: Shop, jobs: [Job]) {
  edit_save(edit shop, save => {
    save.jobs.end_day(save.day - 1)
    save.jobs.add_offers(jobs)
  })
}

// The money comes from a run that cost nothing, so that the books still add up.
pub fn add_windfall(edit shop: Shop, takings: Dollars) {
  bill = Bill { sheets: 0, passes: 0, washes: 0 }
  edit_save(edit shop, save => save.books.record(Entry { day: 0, posters: 0, takings, bill }))
}

pub fn empty_the_till(edit shop: Shop) {
  edit_save(edit shop, save => { expect save.books.invest(save.books.cash) })
}

// A shop on its first day that has $1,000, and these jobs on offer. It owns every ink, unless it's
// told which it has bought.
pub fn stocked_shop(jobs: [Job], stars: Size = 0, bought: [Ink] = Ink.all) -> Shop {
  var shop = Shop(7)
  replace_offers(edit shop, jobs)
  add_windfall(edit shop, 940)
  edit_save(edit shop, save => {
    save.stars = stars
    for ink in bought { save.shelf.stock(ink) }
  })

  shop
}

// Day 2, when Mesmo and Lolly's each propose a standing order.
pub fn courted_shop() -> Shop {
  var shop = Shop(7)
  print_first_sheet(edit shop)
  shop
}

// Day 2, after these jobs were printed in yellow.
pub fn after_printing(jobs: [Job]) -> Shop {
  var shop = stocked_shop(jobs)
  print_jobs(edit shop, jobs, [:yellow])
  shop
}

// Day 2, when Mesmo proposes a yellow flyer. Aqua was in its run, though none landed on it.
pub fn shop_that_needs_aqua() -> Shop {
  var shop = stocked_shop(flyers(1))
  print_jobs(edit shop, flyers(1), [:yellow, :aqua])
  shop
}

pub fn hint_for(job: Job, shelf: [Ink]) -> List<Ink>? { hints_for([job], shelf)[0] }

// Every run of up to `size` of these inks, from the shortest up.
pub fn all_runs(inks: [Ink], size: Int) -> List<List<Ink>> {
  var runs: List<List<Ink>> = [[]]
  for length in 0..size {
    for run in runs.filter(shorter => shorter.size == length) {
      for ink in inks.filter(other => not run.has(other)) { runs.push(run + [ink]) }
    }
  }

  runs[1..].list()
}

// What the cans that aren't on the shelf would cost.
pub fn outlay(inks: [Ink], shelf: [Ink]) -> Int {
  inks.sum(ink => if shelf.has(ink) { 0 } else { ink.price })
}
