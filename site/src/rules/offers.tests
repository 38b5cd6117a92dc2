import ./ink { starting_inks }
import ./poster { Poster }
import ./samples { hint_for }

fn town_of(seed: u32, day: u8, stars: u8, bought: [Ink]) -> Town {
  var shelf = copy starting_inks
  for ink in bought { shelf.push_unique(ink) }
  Town { seed, day: Int(day) + 2, stars, shelf }
}

test "every offer can be printed, and two of them from the shelf" (
  seed: u32,
  day: u8,
  stars: u8,
  bought: List<Ink>,
) {
  set_time_limit(2m)
  town = town_of(seed, day, stars, bought)
  jobs = town.regular_offers()
  expect jobs.size == 4 and Set.of(jobs.map(job => job.id)).size == 4
  for at, job in jobs {
    hint = hint_for(job, town.shelf) else panic("there's no hint")
    expect Poster(job, hint).verdict() != :rejected
    if at < 2 { expect hint.all(ink => town.shelf.has(ink)) }
    expect job.due_on > town.day and job.client.stars <= town.stars
    expect job.tolerance == job.client.tolerance
  }
}

test "any two inks make a color that stands out from the paper, so a job has at least two colors" {
  for under in Ink.all {
    for top in Ink.all {
      if top != under {
        expect gap_between(top.over(under.color), paper) >= least_contrast
      }
    }
  }
}

fn towns_at(stars: Int) -> List<Town> {
  List.filled_by(40, seed => Town { seed: u32(seed), day: 2, stars, shelf: starting_inks })
}

test "each rank brings its own clients, and a fashion that reaches its last ink" {
  (stars, last_ink, newcomers) =
    each((0, Ink.orange, 6), (10, Ink.emerald, 4), (28, Ink.peach, 3), (55, Ink.gold, 3))
  clients = Set.of(towns_at(stars).flat_map(town => town.regular_offers().map(job => job.client)))
  expect Client.all.count(client => clients.has(client) and client.stars == stars) == newcomers
  expect towns_at(stars).flat_map(town => town.fashion().map(ink => Int(ink))).max()
    == Int(last_ink)
}

test "two shops get different offers" {
  towns = towns_at(0)
  expect towns[0].regular_offers().map(job => job.design)
    != towns[1].regular_offers().map(job => job.design)
}

// The last is $85 × 170% × (100 + 25 + 930 / 14)%, with the division and the total rounded down.
test fee {
  :hypnotist, :flyer, [:yellow, :blue]                => 30
  :launderette, :banner, [:yellow, :pink, :blue]      => 53
  :gallery, :broadsheet, [:gold, :scarlet, :midnight] => 275
}

test "a fashion lasts five days" {
  fashions = [1, 5, 6].map(day => Town { seed: 1, day, stars: 60, shelf: starting_inks }.fashion())
  expect fashions[0] == fashions[1] and fashions[1] != fashions[2]
}

test "the first day's jobs need the inks that they're meant to teach" {
  expect opening_offers().map(job => hint_for(job, starting_inks)) == [
    some([:yellow, :blue]),
    some([:blue, :yellow]),
    some([:yellow, :pink]),
    some([:pink, :aqua]),
  ]
}
