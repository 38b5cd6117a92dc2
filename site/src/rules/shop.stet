// The whole game as one value, and what's always true of it. The moves that change it are in shop/.
import json { Json }
import ./books { Books, Entry }
import ./diary { Diary }
import ./ink { Ink, starting_inks }
import ./job_ids { first_id, is_offer_id }
import ./jobs { Jobs, StagedJob, docket_size }
import ./museum { wins_the_game }
import ./offers { Town, opening_offers }
import ./poster { Poster }
import ./press { Press, left_on }
import ./rank { Rank }
import ./run { Run, refusal_to_print }
import ./shelf { Shelf, no_ink_is_chosen_twice }
import ./standing_order { StandingOrder }
import ./stars { cost_of_missing, star_change, stars_for }

part shop/planning, shop/printing, shop/overnight, shop/trading

// The wall has the newest last.
pub type Shop {
  pub readonly seed: u32,
  pub readonly jobs: Jobs,
  pub readonly shelf: Shelf = Shelf(),
  pub readonly press: Press = Press(),
  pub readonly books: Books = Books(),
  pub readonly day: Int = 1,
  pub readonly stars: Int = 0,
  pub readonly wall: List<Poster> = [],
  pub readonly won_on: Int? = none,
  pub readonly diary: Diary = Diary(),
}
  // No job has a later day's id, so a new job never takes the id of one that's here.
  claim every staged in @jobs.all { staged.job.id < first_id(@day + 1) }
  claim @stars >= 0
  // The museum never has two murals on order.
  claim @jobs.all.count(staged => staged.job.client == :museum) <= 1
  // Each standing order has a place on the docket that no other job can take, for its reprints.
  claim @jobs.all.count(staged => staged.stage != :offered and not staged.job.is_reprint())
      + @diary.running.size
    <= 6
  claim @jobs.all.count(staged => staged.job.is_reprint()) <= @diary.running.size
  // A reprint is never in the shop before its day, and never on offer.
  claim every staged in @jobs.all {
    if staged.job.is_reprint() {
      staged.stage != :offered and staged.job.offered_on < staged.job.due_on <= @day
    }
  }
  // The run that printed a standing order's first poster can always be picked again.
  // allow(slow-guard): A run has at most five inks.
  claim every order in @diary.running { order.first.inks.all(ink => @shelf.owned.has(ink)) }
  // allow(slow-guard): A run has at most five inks.
  claim every order in @diary.proposals { order.first.inks.all(ink => @shelf.owned.has(ink)) }
  // Signing is final.
  claim every pub method except [print, close_early, sign] { identical(@diary, old @diary) }
  // Only a run can win the game or hang a poster, and only a run or a sale can bring in money.
  claim every pub method except [print] { @won_on == old @won_on and identical(@wall, old @wall) }
  claim every pub method except [print, sell_ink] { @books.cash <= old @books.cash }
  // No amount of buying and selling makes a shop richer.
  claim every pub method except [print] {
    @books.cash + @shelf.worth() <= old @books.cash + (old @shelf).worth()
  }
  // Only a sale counts toward the cans sold, so the rest of the books can't hide in them.
  claim every pub method except [sell_ink] { @books.cans_sold == old @books.cans_sold }
  // The day and the stars stay as they are until the day ends.
  claim every pub method except [print, close_early] { @day == old @day and @stars == old @stars }
  // A job leaves the docket only by being printed, handed back or missed. Those three methods say
  // just which jobs go.
  claim every pub method except [print, hand_back, close_early] {
    every staged in old @jobs.all {
      if staged.stage != :offered { @jobs.is_on_docket(staged.job) }
    }
  }
  // A job that has left the shop never comes back.
  claim every pub method {
    every id: Int {
      if (old self).is_done_with(id) { @is_done_with(id) }
    }
  }
  // Money only changes hands in a run or at the supplier.
  claim every pub method except [print, buy_ink, sell_ink, buy_twin_press] {
    identical(@books, old @books)
      and identical(@press, old @press)
      and @shelf.owned == old @shelf.owned
  }

pub Shop is Json { jobs as "orders" }

pub fn Shop.new(seed: u32) -> Shop {
  claim result.books.cash == 60 and result.stars == 0 and result.won_on is none
  claim result.shelf.owned == [:yellow, :pink, :blue] and result.press.drums == [none]
  claim result.day == 1 and result.has_new_offers()

  var jobs = Jobs()
  jobs.add_offers(opening_offers())
  Shop { seed, jobs }
}

// Whether a job's day has come, and it's no longer in the shop.
pub spec fn Shop.is_done_with(self, id: Int) -> Bool {
  id < first_id(@day + 1) and every staged in @jobs.all { staged.job.id != id }
}

// Whether this is still the shop that `before` was, with nothing taken back that it had earned.
pub spec fn Shop.carries_on_from(self, before: Shop) -> Bool {
  @seed == before.seed
    and before.day <= @day <= before.day + 1
    and @books.runs.starts_with(before.books.runs)
    and @books.invested >= before.books.invested
    and @books.cans_sold >= before.books.cans_sold
    and @press.drums.size >= before.press.drums.size
    and (before.won_on is none or @won_on == before.won_on)
    and every id: Int {
      if before.is_done_with(id) { @is_done_with(id) }
    }
}

pub fn Shop.rank(self) -> Rank { Rank.with_stars(@stars) }

pub fn Shop.town(self) -> Town {
  Town { seed: @seed, day: @day, stars: @stars, shelf: @shelf.owned }
}
