// Hints at which inks would print a job. They only advise, and nothing is charged by them.
import ./ink { Ink }
import ./job { Job }
import ./poster { Poster }
import ./search { runs_for, stacks_of }
import ./shelf { most_inks }

// An ordinary job's cans are chosen among runs of up to this many inks. It never needs more.
const longest_to_buy_for = 3

// Whether a shop with these inks could print this run, and the client would take the poster.
spec fn would_do(run: [Ink], job: Job, inks: [Ink]) -> Bool {
  1 <= run.size <= 5
    and run.all_distinct(ink => ink)
    and (every ink in run { inks.has(ink) })
    and Poster(job, run).verdict() != :rejected
}

// Inks that satisfy the client, in an order that works. They have the least to buy, and after that
// the fewest inks.
pub fn recipe_for(job: Job, shelf: [Ink]) -> List<Ink>? {
  claim if result is some(recipe) { would_do(recipe, job, Ink.all) }

  // Nobody is sent to buy a can, or to pay for a pass, that they could do without.
  claim every run: List<Ink> {
    if would_do(run, job, shelf) {
      result is some(recipe) and would_do(recipe, job, shelf) and recipe.size <= run.size
    }
  }

  // No other cans would do for less, in a run of up to three inks or in any run for the museum.
  claim every run: List<Ink> {
    if would_do(run, job, Ink.all) and (run.size <= 3 or job.client == :museum) {
      result is some(recipe) and price_to_buy(recipe, shelf) <= price_to_buy(run, shelf)
    }
  }

  // Most jobs take only two or three inks, which are much quicker to search.
  for most in 1..=most_inks {
    runs = runs_for(job, stacks_of(shelf, most), shelf, most)
    if best_of(runs, shelf) is some(recipe) { return recipe }
  }

  most = if job.client == :museum { most_inks } else { longest_to_buy_for }
  best_of(runs_for(job, stacks_of(Ink.all, most), Ink.all, most), shelf)
}

// Ties go to the commoner inks, from the first pass on.
fn best_of(runs: [List<Ink>], shelf: [Ink]) -> List<Ink>? {
  runs.min_by(run => (price_to_buy(run, shelf), run.size, run.map(ink => Int(ink))))
}

fn price_to_buy(recipe: [Ink], shelf: [Ink]) -> Int {
  recipe.filter(ink => not shelf.has(ink)).sum(ink => ink.price)
}
