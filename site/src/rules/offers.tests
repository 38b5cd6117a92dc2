import ./ink { starting_inks }
import ./poster { Poster }
import ./recipe { recipe_for }

fn town_of(seed: u32, day: u8, stars: u8, bought: [Ink]) -> Town {
  var shelf = copy starting_inks
  for ink in bought { shelf.push_unique(ink) }
  Town { seed, day: Int(day) + 2, stars, shelf }
}

test "every offer can be printed, and two of them from the shelf" (
  seed: u32,
  day: u8,
  stars: u8,
  bought: List<Ink>,
) {
  set_time_limit(2m)
  town = town_of(seed, day, stars, bought)
  jobs = town.offers()
  expect jobs.size == 4 and Set.of(jobs.map(job => job.id)).size == 4
  for at, job in jobs {
    recipe = recipe_for(job, town.shelf) else panic("there's no recipe")
    expect Poster(job, recipe).verdict() != :rejected
    if at < 2 { expect recipe.all(ink => town.shelf.has(ink)) }
    expect job.due_on > town.day and job.client.stars <= town.stars
  }
}

test "any two inks make a color that stands out from the paper, so a job has at least two colors" {
  for under in Ink.all {
    for top in Ink.all {
      if top != under {
        expect gap_between(top.over(under.color), paper) >= least_contrast
      }
    }
  }
}

test "a fashion lasts five days" {
  fashions = [1, 5, 6].map(day => Town { seed: 1, day, stars: 60, shelf: starting_inks }.fashion())
  expect fashions[0] == fashions[1] and fashions[1] != fashions[2]
}

test "the first day's jobs need the inks that they're meant to teach" {
  expect opening_offers().map(job => recipe_for(job, starting_inks)) == [
    some([:yellow, :blue]),
    some([:blue, :yellow]),
    some([:yellow, :pink]),
    some([:pink, :aqua]),
  ]
}

test "the museum's inks satisfy it, and the starting inks don't" {
  expect Poster(commission(1), commission_inks).verdict() != :rejected
  expect Poster(commission(1), starting_inks).verdict() == :rejected
}
