// A client's order for three reprints of a poster that delighted them.
import json { Json }
import ./client { Client }
import ./color { gap_between }
import ./ink { Ink }
import ./job { Job }
import ./poster { Poster }

// It can be signed only on the day that it's proposed.
pub data StandingOrder is Json { first: Poster, proposed_on: Int }

pub fn StandingOrder.client(self) -> Client { @first.job.client }

pub fn StandingOrder.days(self) -> List<Int> { [@proposed_on + 2, @proposed_on + 4, @last_day()] }

pub fn StandingOrder.last_day(self) -> Int { @proposed_on + 6 }

// Whether the ink was in the first poster's run, which the shop must be able to pick again.
pub fn StandingOrder.needs(self, ink: Ink) -> Bool { @first.inks.has(ink) }

// What each reprint asks for. This keeps the first poster's id, which no job in the shop has.
pub fn StandingOrder.terms(self) -> Job {
  Job {
    ..@first.job,
    colors: @first.matches.map(pair => pair.printed.color),
    tolerance: @first.job.tolerance / 2,
    offered_on: @proposed_on,
    due_on: @last_day(),
  }
}

pub fn StandingOrder.is_due_on(self, day: Int) -> Bool {
  claim result == (day == @proposed_on + 2 or day == @proposed_on + 4 or day == @proposed_on + 6)

  @days().has(day)
}

// Whether this job is the order's reprint for a day.
pub spec fn StandingOrder.asks_for(self, job: Job, day: Int) -> Bool {
  opaque
  first = @first.job
  job.reprint is some(number)
    and day == @proposed_on + 2 * number
    and job.due_on == day
    and job.client == first.client
    and job.format == first.format
    and job.design == first.design
    and job.fee == first.fee
    and job.colors == @first.matches.map(pair => pair.printed.color)
    and 0 <= first.tolerance - 2 * job.tolerance <= 1
}

// The first poster's inks, in the same order, come as close to each of a reprint's colors as that
// color does to itself.
pub proof fn first_run_matches(order: StandingOrder, job: Job, day: Int) {
  require order.first == Poster(order.first.job, order.first.inks) and order.asks_for(job, day)
  claim every pair in Poster(job, order.first.inks).matches {
    pair.gap() <= gap_between(pair.wanted, pair.wanted)
  }
}

// A reprint counts as offered on the day of signing, so it's always too late to hand it back.
pub fn StandingOrder.reprint(self, id: Int, day: Int) -> Job {
  require @is_due_on(day)
  claim @asks_for(result, day)

  Job { ..@terms(), id, due_on: day, reprint: (day - @proposed_on) / 2 }
}

// Whether it's still running after a day on which these posters were printed.
pub fn StandingOrder.outlasts(self, today: Int, printed: [Poster]) -> Bool {
  spec is_taken = any poster in printed {
    poster.job.reprint is not none
      and poster.job.client == @first.job.client
      and poster.verdict() != :rejected
  }

  spec age = today - @proposed_on
  claim result == if age == 2 or age == 4 { is_taken } else { age < 6 }

  today < @last_day() and (not @is_due_on(today) or printed.any(poster => @is_kept_by(poster)))
}

// A client has only one standing order, so any reprint of theirs is this one's.
fn StandingOrder.is_kept_by(self, poster: Poster) -> Bool {
  poster.job.is_reprint() and poster.job.client == @client() and poster.verdict() != :rejected
}
