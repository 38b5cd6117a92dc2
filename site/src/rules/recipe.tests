import ./ink { starting_inks }
import ./offers { commission }
import ./poster { Poster }
import ./samples { sample_job }

// Orange is 8.1 points from yellow over pink.
test "a hint takes two inks from the shelf before one new can" {
  expect recipe_for(sample_job(color: Ink.orange.color, tolerance: 81), starting_inks)
    == some([:pink, :yellow])
}

// Gold is 9.9 points from orange, and 14.6 from the nearest that the starting inks can make.
test "a hint calls for the cheapest can that will do" {
  expect recipe_for(sample_job(color: Ink.gold.color, tolerance: 99), starting_inks)
    == some([:orange])
  expect recipe_for(sample_job(color: Ink.gold.color, tolerance: 98), starting_inks)
    == some([:gold])
}

test "the museum's hint satisfies it" {
  hinted = recipe_for(commission(1), starting_inks) else []
  expect Poster(commission(1), hinted).verdict() != :rejected
}
