// The standing orders that are running, and those that are proposed today.
import json { Json }
import ./job { Job }
import ./offers { job_id }
import ./poster { Poster }
import ./standing_order { StandingOrder }

pub const most_standing_orders = 2

pub type Diary {
  pub readonly running: List<StandingOrder> = [],
  pub readonly proposals: List<StandingOrder> = [],
}

pub Diary is Json

pub fn Diary.new() -> Diary { Diary {} }

pub fn Diary.is_full(self) -> Bool { @running.size >= most_standing_orders }

// Returns false, and changes nothing, if the order isn't proposed or the diary is full.
pub fn Diary.sign(edit self, order: StandingOrder) -> Bool {
  at = @proposals.find(order) else return false
  if @is_full() { return false }
  @running.push(@proposals.remove(at))
  true
}

// Whether another client's standing order has a reprint on this day.
pub fn Diary.is_shared(self, order: StandingOrder, day: Int) -> Bool {
  @running.any(other => other.client() != order.client() and other.is_due_on(day))
}

// Their ids come after those of the day's four offers.
pub fn Diary.reprints_on(self, day: Int) -> List<Job> {
  due = @running.filter(order => order.is_due_on(day))
  List.filled_by(due.size, at => due[at].reprint(job_id(day, 4 + at), day))
}

// Drops the orders that were finished or broken. Today's proposals lapse, and the posters that were
// printed today bring tomorrow's.
pub fn Diary.end_day(edit self, today: Int, printed: [Poster]) {
  @running.retain(order => order.outlasts(today, printed))
  @proposals = favorites(printed)
    .filter(poster => not @running.any(order => order.client() == poster.job.client))
    .map(first => StandingOrder { first, proposed_on: today + 1 })
}

// For each client who'd like more, the poster that they'd like more of.
fn favorites(printed: [Poster]) -> List<Poster> {
  liked = printed.filter(is_worth_repeating)
  liked.filter(poster => not liked.any(other => is_preferred(other, poster)))
}

fn is_worth_repeating(poster: Poster) -> Bool {
  poster.verdict() == :delighted and poster.job.client != :museum and not poster.job.is_reprint()
}

// Ids go up in the order that jobs are offered.
fn is_preferred(one: Poster, other: Poster) -> Bool {
  one.job.client == other.job.client
    and (one.job.fee > other.job.fee
      or (one.job.fee == other.job.fee and one.job.id < other.job.id))
}
