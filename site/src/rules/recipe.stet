// Hints at which inks would print a job. They only advise, and nothing is charged by them.
import ./ink { Ink }
import ./color { gap_between }
import ./job { Job }
import ./offers { commission_inks }
import ./overprint { overprints }

// Ordinary jobs take no more inks than this, and a longer search would hold up the page.
const longest_recipe = 3

// The fewest inks that satisfy the client, in an order that works. Inks from the shelf come first,
// and after that the recipe with the least to buy.
pub fn recipe_for(job: Job, shelf: [Ink]) -> List<Ink>? {
  if job.client == :museum { return commission_inks }
  cheapest(job, shelf, shelf) else cheapest(job, Ink.all, shelf)
}

fn cheapest(job: Job, inks: [Ink], shelf: [Ink]) -> List<Ink>? {
  var recipes: List<List<Ink>> = [[]]
  for _ in 0..longest_recipe {
    recipes = recipes.flat_map(recipe => extensions(recipe, inks))
    working = recipes.filter(recipe => satisfies(job, recipe))
    if not working.is_empty() { return working.min_by(recipe => price_to_buy(recipe, shelf)) }
  }

  none
}

fn extensions(recipe: [Ink], inks: [Ink]) -> List<List<Ink>> {
  inks.filter(ink => not recipe.has(ink)).map(ink => recipe.list() + [ink])
}

fn satisfies(job: Job, recipe: [Ink]) -> Bool {
  choices = overprints(recipe)
  job.colors.all(wanted => choices.any(made => gap_between(wanted, made.color) <= job.tolerance))
}

fn price_to_buy(recipe: [Ink], shelf: [Ink]) -> Int {
  recipe.filter(ink => not shelf.has(ink)).sum(ink => ink.price)
}
