// The museum's mural, which wins the game.
import ./client { Client }
import ./color { rgb }
import ./ink { Ink }
import ./job { Design, Format, Job }
import ./job_ids { mural_id }
import ./poster { Poster }

pub const mural_inks: List<Ink> = [:lilac, :aqua, :gold, :scarlet, :midnight]

// It fills a sheet, and takes several of the rarer inks.
pub fn mural_job(day: Int) -> Job {
  Job {
    id: mural_id(day),
    client: :museum,
    format: :mural,
    design: Design { pattern: :sunflower, variation: 7 },
    colors: [
      rgb(30, 34, 88), rgb(200, 160, 66), rgb(236, 32, 60), rgb(206, 180, 252), rgb(104, 160, 228),
      rgb(184, 20, 22),
    ],
    tolerance: Client.museum.tolerance,
    fee: Format.mural.usual_fee,
    offered_on: day,
    due_on: day + 3,
  }
}

pub fn wins_the_game(poster: Poster) -> Bool {
  claim result
    == (poster.job.client == :museum
      and every pair in poster.matches { pair.gap() <= poster.job.tolerance })

  poster.job.client == :museum and poster.verdict() != :rejected
}
