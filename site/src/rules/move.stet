// What a player can do to a shop. The page changes its saved shop only by these.
import ./ink { Ink }
import ./job { Dollars, Job }
import ./run { Run }
import ./shop { Shop }
import ./standing_order { StandingOrder }
import ./stars { cost_of_missing, star_change }

pub type Move =
  | accept(id: Int)
  | hand_back(id: Int)
  | sign(StandingOrder)
  | put_on_sheet(id: Int)
  | take_off_sheet(id: Int)
  | toggle_ink(Ink)
  | reorder_ink(ink: Ink, to: Size)
  | print(Run, DayEnd)
  | close_early(DayEnd)
  | buy_ink(Ink)
  | sell_ink(SaleQuestion)
  | buy_twin_press

// What the player agrees to by ending a day: which day it is, the jobs that will be missed, and how
// the stars will change.
pub data DayEnd { day: Int, missed: List<Job>, star_change: Int }

pub fn DayEnd.by_printing(shop: Shop) -> DayEnd {
  claim every staged in shop.jobs.all {
    result.missed.has(staged.job) == (staged.stage == :accepted and staged.job.due_on <= shop.day)
  }

  claim shop.stars + result.star_change == shop.stars_after(shop.preview().posters)

  printed = shop.preview().posters
  missed = shop.jobs.at(:accepted).filter(job => job.due_on <= shop.day)

  // The proof needs to be told that these are the jobs that the claim counts.
  prove missed.sum(job => cost_of_missing(job)) == shop.cost_of_missed_jobs(printed)
  DayEnd { day: shop.day, missed, star_change: star_change(shop.stars, printed, missed) }
}

pub fn DayEnd.by_closing(shop: Shop) -> DayEnd {
  missed = shop.jobs.due_by(shop.day)
  DayEnd { day: shop.day, missed, star_change: star_change(shop.stars, [], missed) }
}

// Whether the player wants to sell a can. One can of an ink is like the next, so it's known by its
// shop's seed, and by what sales had brought in when the question was asked.
pub data SaleQuestion { ink: Ink, seed: u32, cans_sold: Dollars }

pub fn SaleQuestion.new(shop: Shop, ink: Ink) -> SaleQuestion {
  claim result.ink == ink and result.seed == shop.seed and result.cans_sold == shop.books.cans_sold

  SaleQuestion { ink, seed: shop.seed, cans_sold: shop.books.cans_sold }
}

// Whether it's for another shop, or this one has sold a can since.
spec fn SaleQuestion.has_lapsed(self, shop: Shop) -> Bool {
  @seed != shop.seed or @cans_sold < shop.books.cans_sold
}

// Whether the player knows, in making this move, that the job will leave the docket.
spec fn Move.lets_go_of(self, job: Job) -> Bool {
  match self {
    :hand_back(id) => job.id == id
    :print(run, end) => end.missed.has(job) or any poster in run.posters { poster.job == job }
    :close_early(end) => end.missed.has(job)
    else => false
  }
}

// Returns false if the shop refused the move.
pub fn Move.apply(self, edit shop: Shop) -> Bool {
  claim shop.carries_on_from(old shop)
  claim if not result { identical(shop, old shop) }

  // Whatever another tab has done meanwhile, a move ends no day and loses no job that it doesn't
  // name.
  claim shop.day == old shop.day or match self {
    :print(_, end) | :close_early(end) => end.day == old shop.day
    else => false
  }

  claim every staged in old shop.jobs.all {
    if staged.stage != :offered {
      shop.jobs.is_on_docket(staged.job) or @lets_go_of(staged.job)
    }
  }

  // Only a sale takes a can off the shelf, and only the one that it names.
  claim match self {
    :sell_ink(question) => every ink in old shop.shelf.owned {
      ink == question.ink or shop.shelf.owned.has(ink)
    }
    else => shop.shelf.owned.starts_with(old shop.shelf.owned)
  }

  // A yes sells only the can that was asked about. Every question about a can lapses when that can
  // leaves the shelf, no move brings one back, and a yes to one that has lapsed changes nothing.
  claim every question: SaleQuestion {
    has_left = (old shop.shelf.owned).has(question.ink) and not shop.shelf.owned.has(question.ink)
    is_asked = question.cans_sold <= old shop.books.cans_sold
    if question.has_lapsed(old shop) or (is_asked and has_left) { question.has_lapsed(shop) }
  }

  claim if self is :sell_ink(question) and question.has_lapsed(old shop) { not result }

  // No move but a sale voids a yes, so long as it leaves the can free to sell.
  claim self is :sell_ink(_) or shop.books.cans_sold == old shop.books.cans_sold
  claim if self is :sell_ink(question) and question == SaleQuestion(old shop, question.ink) {
    result == ((old shop).refusal_to_sell(question.ink) is none)
  }

  // The page asks its question about the run in the move, so that's the run that has to be printed.
  claim if self is :print(run, _) and shop.day != old shop.day {
    run == (old shop).preview() and shop.wall == (old shop.wall + run.posters).last_items(48)
  }

  // The money and the stars that were previewed are what the player gets.
  claim if self is :print(run, end) and result {
    shop.books.cash == old shop.books.cash + run.profit()
      and shop.stars == old shop.stars + end.star_change
  }

  claim if self is :close_early(end) and result { shop.stars == old shop.stars + end.star_change }

  match self {
    :accept(id) => shop.accept(id)
    :hand_back(id) => shop.hand_back(id)
    :sign(order) => shop.sign(order)
    :put_on_sheet(id) => shop.put_on_sheet(id)
    :take_off_sheet(id) => shop.take_off_sheet(id)
    :toggle_ink(ink) => shop.toggle_ink(ink)
    :reorder_ink(ink, to) => shop.reorder_ink(ink, to)
    :print(run, end) => end == DayEnd.by_printing(shop) and shop.print(run)
    :close_early(end) => {
      if end != DayEnd.by_closing(shop) { return false }
      shop.close_early()
      true
    }
    :buy_ink(ink) => shop.buy_ink(ink)
    :sell_ink(question) =>
      question == SaleQuestion(shop, question.ink) and shop.sell_ink(question.ink)
    :buy_twin_press => shop.buy_twin_press()
  }
}
