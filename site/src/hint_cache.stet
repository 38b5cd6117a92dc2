// The hints for the shop that's being played. The search is slow enough that it should run only
// when the jobs or the cans change, so each of those is a live value of its own.
import ./game
import ./rules/hint { hints_for }
import ./rules/ink { Ink }
import ./rules/job { Job }

live standing_orders = game.shop.diary.running + game.shop.diary.proposals

// The standing orders are sorted so that signing one changes nothing here.
live jobs = game.shop.jobs.all.map(staged => staged.job)
  + @standing_orders.map(order => order.terms()).sorted_by(job => job.id)

live owned = game.shop.shelf.owned

// Each job's hint, by its id. The tickets and the supplier both read these.
pub live hints = by_id(@jobs, hints_for(@jobs, @owned))

fn by_id(jobs: [Job], hints: [List<Ink>?]) -> Map<Int, List<Ink>> {
  var found = Map<Int, List<Ink>>()
  for at, job in jobs {
    if hints[at] is some(hint) { found[job.id] = hint }
  }

  found
}
