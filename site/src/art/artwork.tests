import ../rules/ink { Ink }
import ../rules/samples { mesmo_job }

test "each ink's plate has the areas that need it, and an ink that isn't needed prints nothing" {
  // The areas are yellow, green and blue.
  job = mesmo_job
  plates = as_printed(Poster(job, [:blue, :yellow, :pink])).plates
  expect plates.map(plate => plate.color) == [Ink.blue.color, Ink.yellow.color, Ink.pink.color]
  expect plates[0].areas == [1, 2] and plates[1].areas == [0, 1] and plates[2].areas.is_empty()
  expect darkest_area(job) == 1
}
