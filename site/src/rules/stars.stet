// The stars that a day earns and costs.
import ./job { Job }
import ./poster { Poster }

pub const stars_lost_when_late = 1

// What a missed or rejected reprint costs, on top of what any other job would.
pub const stars_lost_when_broken = 2

// The claims have their own figures, so that a slip in the code's would be caught.
pub spec fn stars_for(poster: Poster) -> Int {
  match poster.verdict() {
    :rejected => if poster.job.reprint is none { -2 } else { -4 }
    :satisfied => 1
    :delighted => 2
  }
}

pub spec fn cost_of_missing(job: Job) -> Int {
  if job.reprint is none { 1 } else { 3 }
}

pub fn stars_earned_by(poster: Poster) -> Int {
  claim result == stars_for(poster)

  poster.verdict().stars - if poster.breaks_its_order() { stars_lost_when_broken } else { 0 }
}

pub fn stars_lost_by_missing(job: Job) -> Int {
  stars_lost_when_late + if job.is_reprint() { stars_lost_when_broken } else { 0 }
}

// A day's stars are added up, and a shop can't lose more than it has.
pub fn star_change(stars: Int, printed: [Poster], missed: [Job]) -> Int {
  spec earned = printed.sum(poster => stars_for(poster))
  claim stars + result == max(stars + earned - missed.sum(job => cost_of_missing(job)), 0)

  max(printed.sum(stars_earned_by) - missed.sum(stars_lost_by_missing), -stars)
}
