// Jobs for the tests of several files.
import ./color { Color, Gap, rgb }
import ./ink { Ink, paper }
import ./job { Design, Format, Job }

// A job of $50, due on day 2, in yellow on white unless it's given another color.
pub fn sample_job(
  id: Int = 1,
  format: Format = :flyer,
  color: Color = Ink.yellow.color,
  tolerance: Gap = 80,
) -> Job {
  Job {
    id,
    client: :hypnotist,
    format,
    design: Design { pattern: :whirlpool, variation: 0 },
    colors: [paper, color],
    tolerance,
    fee: 50,
    offered_on: 1,
    due_on: 2,
  }
}

// Aqua and Midnight print it. Without Midnight, its dark blue takes several inks.
pub fn ballet_job() -> Job {
  Job {
    ..sample_job(tolerance: 50),
    client: :ballet,
    colors: [rgb(32, 29, 92), rgb(129, 216, 229), paper],
  }
}
