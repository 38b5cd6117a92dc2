// Hints at which inks would print a job. They only advise, and nothing is charged by them.
import ./ink { Ink }
import ./color { gap_between }
import ./job { Job }
import ./offers { commission_inks }
import ./overprint { overprints }
import ./poster { Poster }

// Ordinary jobs take no more inks than this, and a longer search would hold up the page.
const longest_recipe = 3

// Whether a shop with these inks could print this run, and the client would take the poster.
spec fn would_do(run: [Ink], job: Job, inks: [Ink]) -> Bool {
  1 <= run.size <= 5
    and run.all_distinct(ink => ink)
    and (every ink in run { inks.has(ink) })
    and Poster(job, run).verdict() != :rejected
}

// Inks that satisfy the client, in an order that works. They have the least to buy, and after that
// the fewest inks.
pub fn recipe_for(job: Job, shelf: [Ink]) -> List<Ink>? {
  claim if result is some(recipe) { would_do(recipe, job, Ink.all) }

  // Nobody is sent to buy a can, or to pay for a pass, that they could do without.
  claim every run: List<Ink> {
    if would_do(run, job, shelf) {
      result is some(recipe) and would_do(recipe, job, shelf) and recipe.size <= run.size
    }
  }

  if job.client == :museum { return commission_inks }

  // Most jobs can be printed from the shelf, which is much quicker to search.
  if recipes_from(shelf).first_where(recipe => satisfies(job, recipe)) is some(recipe) {
    return recipe
  }

  recipes_from(Ink.all)
    .filter(recipe => satisfies(job, recipe))
    .min_by(recipe => price_to_buy(recipe, shelf))
}

// Every short run of these inks, from the shortest up.
fn recipes_from(inks: [Ink]) -> List<List<Ink>> {
  var found = List<List<Ink>>(), longest: List<List<Ink>> = [[]]
  for _ in 0..longest_recipe {
    longest = longest.flat_map(recipe => extensions(recipe, inks))
    found += longest
  }

  found
}

fn extensions(recipe: [Ink], inks: [Ink]) -> List<List<Ink>> {
  inks.filter(ink => not recipe.has(ink)).map(ink => recipe.list() + [ink])
}

fn satisfies(job: Job, recipe: [Ink]) -> Bool {
  choices = overprints(recipe)
  job.colors.all(wanted => choices.any(made => gap_between(wanted, made.color) <= job.tolerance))
}

fn price_to_buy(recipe: [Ink], shelf: [Ink]) -> Int {
  recipe.filter(ink => not shelf.has(ink)).sum(ink => ink.price)
}
