import random
import ./ink { starting_inks }
import ./offers { Town }
import ./overprint { overprints }
import ./poster { Poster }
import ./samples { all_runs, ballet_job, hint_for, outlay, sample_job }

// Orange is 8.1 points from yellow over pink.
test "a hint takes two inks from the shelf before one new can" {
  expect hint_for(sample_job(color: Ink.orange.color, tolerance: 81), starting_inks)
    == some([:pink, :yellow])
}

// Gold is 14.6 points from the nearest that the starting inks can make. $120 of cans gets within
// 9.9, $210 within 9.5, and $340 within 1.6.
test "a hint calls for the cheapest cans that will do" {
  hints = [99, 98, 94, 15].map(tolerance => {
    hint_for(sample_job(color: Ink.gold.color, tolerance: tolerance), starting_inks) else []
  })

  expect hints == [[:orange], [:aqua, :orange, :yellow], [:yellow, :lilac], [:gold]]
}

// Blue and a $400 can of gold would do too, in one pass fewer.
test "a hint takes one more ink before a dearer can" {
  job = Town { seed: 146, day: 2, stars: 0, shelf: starting_inks }.regular_offers()[3]
  expect Poster(job, [:yellow, :blue, :violet]).verdict() != :rejected
  hinted = hint_for(job, starting_inks) else []
  expect hinted.filter(ink => not starting_inks.has(ink)) == [:violet]
}

// A shorter run is covered too, since adding a starting ink to it is free and loses no color.
test "no run of three inks would satisfy a client for less than the hint's cans cost" (
  seed: u32,
  stars: u8,
  bought: (Ink, Ink),
) {
  set_time_limit(2m)
  shelf = Ink.all.filter(ink => starting_inks.has(ink) or ink == bought.0 or ink == bought.1)
  job = Town { seed, day: 2, stars, shelf }.regular_offers()[2]
  hinted = hint_for(job, shelf) else panic("there's no hint")
  expect Poster(job, hinted).verdict() != :rejected
  for first in Ink.all {
    for second in Ink.all {
      for third in Ink.all {
        run = [first, second, third]
        if Set.of(run).size == 3 and outlay(run, shelf) < outlay(hinted, shelf) {
          expect Poster(job, run).verdict() == :rejected
        }
      }
    }
  }
}

test "jobs that are searched together get the hints that they'd get alone" (seed: u32, stars: u8) {
  shelf = starting_inks + [:aqua, :violet]
  jobs = [ballet_job()].list() + Town { seed, day: 2, stars, shelf }.regular_offers()
  expect hints_for(jobs, shelf) == jobs.map(job => hint_for(job, shelf))
}

// The colors are drawn from a run of the shelf's inks, which may have one more that isn't owned.
test "a hint keeps to the shelf, with the fewest inks, whenever any run from it would do" (
  seed: u32,
) {
  set_time_limit(2m)
  var rng = random.new(seed)
  inks = rng.sample(Ink.all, 6)
  shelf = inks[..5].list()
  made = overprints(rng.sample(inks, 5)).map(overprint => overprint.color)
  job = Job { ..sample_job(tolerance: rng.between(0, 60)), colors: rng.sample(made, 3) }
  shortest = all_runs(shelf, 5).first_where(run => Poster(job, run).verdict() != :rejected)
  hinted = hint_for(job, shelf)
  if hinted is some(hint) { expect Poster(job, hint).verdict() != :rejected }
  if shortest is some(run) {
    expect hinted is some(hint) and hint.all(ink => shelf.has(ink)) and hint.size == run.size
  } else {
    short_runs = all_runs(Ink.all, 3).filter(run => Poster(job, run).verdict() != :rejected)
    expect hinted == short_runs.min_by(run => outlay(run, shelf))
  }
}
