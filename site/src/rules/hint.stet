// Hints at which inks would print a job. They only advise, and nothing is charged by them.
import ./ink { Ink }
import ./job { Job }
import ./search { Chart, would_do }
import ./shelf { most_inks }

// An ordinary job's cans are chosen among runs of up to this many inks. It never needs more.
const longest_to_buy_for = 3

// All that a ticket promises of the inks that it names.
spec fn is_best(hint: List<Ink>?, job: Job, shelf: [Ink]) -> Bool {
  works = if hint is some(inks) { would_do(inks, job, Ink.all, 5) }

  // Nobody is sent to buy a can, or to pay for a pass, that they could do without.
  keeps_to_shelf = every run: List<Ink> {
    if would_do(run, job, shelf, 5) {
      hint is some(inks) and would_do(inks, job, shelf, 5) and inks.size <= run.size
    }
  }

  // No other cans would do for less, in a run of up to three inks or in any run for the museum.
  is_cheapest = every run: List<Ink> {
    if would_do(run, job, Ink.all, 5) and (run.size <= 3 or job.client == :museum) {
      hint is some(inks) and price_to_buy(inks, shelf) <= price_to_buy(run, shelf)
    }
  }

  works and keeps_to_shelf and is_cheapest
}

// For each job, inks that satisfy the client, in an order that works. They have the least to buy,
// and after that the fewest inks. The jobs come together so that they can share the shelf's chart,
// which takes most of the time.
pub fn hints_for(jobs: [Job], shelf: [Ink]) -> List<List<Ink>?> {
  claim result.size == jobs.size
  claim every at, job in jobs { is_best(result[at], job, shelf) }

  owned = from_shelf(jobs, shelf, most_inks)
  List.filled_by(jobs.size, at => owned[at] else with_cans(jobs[at], shelf))
}

spec fn is_shortest(hint: List<Ink>?, job: Job, shelf: [Ink], most: Int) -> Bool {
  (if hint is some(inks) { would_do(inks, job, shelf, most) }) and every run: List<Ink> {
    if would_do(run, job, shelf, most) { hint is some(inks) and inks.size <= run.size }
  }
}

// Most jobs take only two or three inks, so longer runs are searched only for those that are left.
fn from_shelf(jobs: [Job], shelf: [Ink], most: Size) -> List<List<Ink>?> {
  claim result.size == jobs.size
  claim every at, job in jobs { is_shortest(result[at], job, shelf, most) }

  if most == 0 { return List.filled(jobs.size, none) }
  shorter = from_shelf(jobs, shelf, most - 1)
  if not shorter.has(none) { return shorter }
  chart = Chart(shelf, most)
  List.filled_by(jobs.size, at => shorter[at] else best_of(chart.runs_for(jobs[at]), shelf))
}

fn with_cans(job: Job, shelf: [Ink]) -> List<Ink>? {
  spec longest = if job.client == :museum { 5 } else { 3 }
  claim if result is some(inks) { would_do(inks, job, Ink.all, longest) }
  claim every run: List<Ink> {
    if would_do(run, job, Ink.all, longest) {
      result is some(inks) and price_to_buy(inks, shelf) <= price_to_buy(run, shelf)
    }
  }

  most = if job.client == :museum { most_inks } else { longest_to_buy_for }
  best_of(Chart(Ink.all, most).runs_for(job), shelf)
}

// Ties go to the commoner inks, from the first pass on.
fn best_of(runs: [List<Ink>], shelf: [Ink]) -> List<Ink>? {
  claim if result is some(best) { runs.has(best) }
  claim every run in runs {
    result is some(best) and price_to_buy(best, shelf) <= price_to_buy(run, shelf)
  }

  runs.min_by(run => (price_to_buy(run, shelf), run.size, run.map(ink => Int(ink))))
}

fn price_to_buy(hint: [Ink], shelf: [Ink]) -> Int {
  claim result >= 0 and result == hint.sum(ink => if shelf.has(ink) { 0 } else { ink.price })
  claim if every ink in hint { shelf.has(ink) } { result == 0 }

  hint.filter(ink => not shelf.has(ink)).sum(ink => ink.price)
}
