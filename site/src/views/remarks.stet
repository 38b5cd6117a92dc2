// What clients say when they see their posters.
import ../rules/museum { wins_the_game }
import ../rules/poster { Match, Poster }

const raptures: List<Text> = [
  "I had to sit down. Keep the change.",
  "The room is still turning. Wonderful!",
  "Those are the very colors that I dreamed.",
  "I can't look away. No, really, I can't.",
  "It's moving. Is it meant to be moving?",
]

const shrugs: List<Text> = ["but it'll do.", "but it's growing on me.", "but nobody will know."]

pub fn remark(poster: Poster) -> Text {
  worst = poster.matches.max_by(pair => pair.gap()) else panic("a poster has colors")
  turn = poster.job.design.variation
  if wins_the_game(poster) { return "It will hang in the great hall, with a handrail." }
  match poster.verdict() {
    :delighted => raptures[turn % raptures.size]
    :satisfied => "One color is a little {fault(worst)}, {shrugs[turn % shrugs.size]}"
    :rejected => "One color is far too {fault(worst)}. I'm not paying for that."
  }
}

// Names the way in which the printed color strays the most.
fn fault(pair: Match) -> Text {
  (wanted, printed) = (pair.wanted.oklab(), pair.printed.color.oklab())
  lighter = printed.lightness - wanted.lightness
  redder = printed.redness - wanted.redness
  yellower = printed.yellowness - wanted.yellowness
  faults = [
    (lighter, "pale"),
    (-lighter, "dark"),
    (redder, "red"),
    (-redder, "green"),
    (yellower, "yellow"),
    (-yellower, "blue"),
  ]
  (faults.max_by(((amount, _)) => amount) else panic("there are faults")).1
}
