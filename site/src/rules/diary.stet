// The standing orders that are running, and those that are proposed today.
import json { Json }
import ./job { Job }
import ./job_ids { reprint_id }
import ./poster { Poster }
import ./standing_order { StandingOrder }

pub const most_standing_orders = 2

pub type Diary {
  pub readonly running: List<StandingOrder> = [],
  pub readonly proposals: List<StandingOrder> = [],
}
  claim @running.size <= 2
  claim every order in @running { order.client() != :museum and order.first.is_from_a_run() }
  claim every order in @proposals { order.client() != :museum and order.first.is_from_a_run() }
  // No client is here twice.
  claim @running.size < 2 or @running[0].client() != @running[1].client()
  // allow(slow-guard): A run brings at most six proposals.
  claim every later in 0..@proposals.size {
    every earlier in 0..later { @proposals[earlier].client() != @proposals[later].client() }
  }
  // allow(slow-guard): At most two orders are running.
  claim every order in @running {
    every proposal in @proposals { proposal.client() != order.client() }
  }

pub Diary is Json

pub fn Diary.new() -> Diary { Diary {} }

pub fn Diary.is_full(self) -> Bool { @running.size >= most_standing_orders }

// Returns false, and changes nothing, if the order isn't proposed or the diary is full.
pub fn Diary.sign(edit self, order: StandingOrder) -> Bool {
  at = @proposals.find(order) else return false
  if @is_full() { return false }
  @running.push(@proposals.remove(at))
  true
}

// Whether another client's standing order has a reprint on this day.
pub fn Diary.is_shared(self, order: StandingOrder, day: Int) -> Bool {
  @running.any(other => other.client() != order.client() and other.is_due_on(day))
}

pub fn Diary.reprints_on(self, day: Int) -> List<Job> {
  claim result.size == @running.count(order => order.is_due_on(day))
  claim every at, job in result { job.id == reprint_id(day, at) }
  claim every job in result {
    job.is_reprint() and job.client != :museum and job.offered_on < job.due_on == day
  }

  // There's one for each order that's due.
  claim every order in @running {
    if order.is_due_on(day) {
      any job in result { order.asks_for(job, day) }
    }
  }

  claim every job in result {
    any order in @running { order.asks_for(job, day) }
  }

  due = @running.filter(order => order.is_due_on(day))
  List.filled_by(due.size, at => due[at].reprint(reprint_id(day, at), day))
}

// Whether this is what `before` becomes overnight, after these posters were printed.
pub spec fn Diary.follows(self, before: Diary, today: Int, printed: [Poster]) -> Bool {
  opaque
  @running == before.running.filter(order => order.outlasts(today, printed))
    and (every order in @proposals {
      order.proposed_on == today + 1
        and printed.has(order.first)
        and is_proposed(order.first, printed, @running)
    })
    and every poster in printed {
      if is_proposed(poster, printed, @running) {
        any order in @proposals { order.first == poster }
      }
    }
}

spec fn is_proposed(poster: Poster, printed: [Poster], running: [StandingOrder]) -> Bool {
  is_favorite(poster, printed)
    and every order in running { order.first.job.client != poster.job.client }
}

spec fn is_favorite(poster: Poster, printed: [Poster]) -> Bool {
  job = poster.job
  poster.verdict() == :delighted
    and job.reprint is none
    and job.client != :museum
    and every other in printed {
      if other.job.client == job.client
          and other.verdict() == :delighted
          and other.job.reprint is none {
        other.job.fee < job.fee or (other.job.fee == job.fee and job.id <= other.job.id)
      }
    }
}

// Drops the orders that were finished or broken. Today's proposals lapse, and the posters that were
// printed today bring tomorrow's.
pub fn Diary.end_day(edit self, today: Int, printed: [Poster]) {
  proved require printed.all_distinct(poster => poster.job.id)
  proved require every poster in printed { poster.is_from_a_run() }
  claim @follows(old self, today, printed)

  @running.retain(order => order.outlasts(today, printed))
  @proposals = favorites(printed)
    .filter(poster => not @running.any(order => order.client() == poster.job.client))
    .map(first => StandingOrder { first, proposed_on: today + 1 })
}

// For each client who'd like more, the poster that they'd like more of.
fn favorites(printed: [Poster]) -> List<Poster> {
  proved require printed.all_distinct(poster => poster.job.id)
  claim result.all_distinct(poster => poster.job.client)
  claim every poster in result { printed.has(poster) and is_favorite(poster, printed) }
  claim every poster in printed {
    if is_favorite(poster, printed) { result.has(poster) }
  }

  liked = printed.filter(is_worth_repeating)
  liked.filter(poster => not liked.any(other => is_preferred(other, poster)))
}

fn is_worth_repeating(poster: Poster) -> Bool {
  poster.verdict() == :delighted and poster.job.client != :museum and not poster.job.is_reprint()
}

// Ids go up in the order that jobs are offered.
fn is_preferred(one: Poster, other: Poster) -> Bool {
  one.job.client == other.job.client
    and (one.job.fee > other.job.fee
      or (one.job.fee == other.job.fee and one.job.id < other.job.id))
}
