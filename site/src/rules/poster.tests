import ./color { rgb }
import ./samples { sample_job }

// This is 6.1 points from blue over yellow, and 1.2 from yellow over blue.
const grass = rgb(56, 152, 20)

fn grass_poster(tolerance: Gap, inks: [Ink]) -> Poster {
  Poster(sample_job(color: grass, tolerance: tolerance), inks)
}

test "a color that's exactly at the tolerance will do, and one just past it is rejected" {
  expect grass_poster(61, [:yellow, :blue]).payment() == 50
  expect grass_poster(60, [:yellow, :blue]).payment() == 0
}

test "the order of the inks can earn a tip" {
  expect grass_poster(80, [:yellow, :blue]).verdict() == :satisfied
  expect grass_poster(80, [:blue, :yellow]).verdict() == :delighted
  expect grass_poster(80, [:blue, :yellow]).payment() == 62
}

test "one bad color is enough to lose the fee" {
  poster = grass_poster(80, [:pink])
  expect poster.matches[0].gap() == 0
  expect poster.verdict() == :rejected and poster.payment() == 0
}
