// The whole game as one value, and every move that can change it.
import json { Json }
import ./books { Books, Entry }
import ./diary { Diary }
import ./ink { Ink, starting_inks }
import ./job { Job }
import ./job_ids { first_id, is_offer_id }
import ./jobs { Jobs, StagedJob, docket_size }
import ./museum { mural_job, wins_the_game }
import ./offers { Town, opening_offers }
import ./poster { Poster }
import ./press { Press, left_on }
import ./rank { Rank }
import ./run { Run, obstacle_to }
import ./shelf { Shelf, no_ink_is_chosen_twice }
import ./standing_order { StandingOrder }
import ./stars { cost_of_missing, star_change, stars_for }

pub const twin_press_price = 320
pub const wall_size = 48

// The wall has the newest last.
pub type Shop {
  pub readonly seed: u32,
  pub readonly jobs: Jobs,
  pub readonly shelf: Shelf = Shelf(),
  pub readonly press: Press = Press(),
  pub readonly books: Books = Books(),
  pub readonly day: Int = 1,
  pub readonly stars: Int = 0,
  pub readonly wall: List<Poster> = [],
  pub readonly won_on: Int? = none,
  pub readonly diary: Diary = Diary(),
}
  // No job has a later day's id, so a new job never takes the id of one that's here.
  claim every staged in @jobs.all { staged.job.id < first_id(@day + 1) }
  claim @stars >= 0
  // The museum never has two murals on order.
  claim @jobs.all.count(staged => staged.job.client == :museum) <= 1
  // Each standing order has a place on the docket that no other job can take, for its reprints.
  claim @jobs.all.count(staged => staged.stage != :offered and not staged.job.is_reprint())
      + @diary.running.size
    <= 6
  claim @jobs.all.count(staged => staged.job.is_reprint()) <= @diary.running.size
  // A reprint is never in the shop before its day, and never on offer.
  claim every staged in @jobs.all {
    if staged.job.is_reprint() {
      staged.stage != :offered and staged.job.offered_on < staged.job.due_on <= @day
    }
  }
  // The run that printed a standing order's first poster can always be picked again.
  // allow(slow-guard): A run has at most five inks.
  claim every order in @diary.running { order.first.inks.all(ink => @shelf.owned.has(ink)) }
  // allow(slow-guard): A run has at most five inks.
  claim every order in @diary.proposals { order.first.inks.all(ink => @shelf.owned.has(ink)) }
  // Signing is final.
  claim every pub method except [print, end_day, sign] { identical(@diary, old @diary) }
  // Only a run can win the game or hang a poster, and only a run or a sale can bring in money.
  claim every pub method except [print] { @won_on == old @won_on and identical(@wall, old @wall) }
  claim every pub method except [print, sell_ink] { @books.cash <= old @books.cash }
  // No amount of buying and selling makes a shop richer.
  claim every pub method except [print] {
    @books.cash + @shelf.worth() <= old @books.cash + (old @shelf).worth()
  }
  // Only a sale counts toward the cans sold, so the rest of the books can't hide in them.
  claim every pub method except [sell_ink] { @books.cans_sold == old @books.cans_sold }
  // The day and the stars stay as they are until the day ends.
  claim every pub method except [print, end_day] { @day == old @day and @stars == old @stars }
  // A job leaves the docket only by being printed, handed back or missed. Those three methods say
  // just which jobs go.
  claim every pub method except [print, hand_back, end_day] {
    every staged in old @jobs.all {
      if staged.stage != :offered { @jobs.is_on_docket(staged.job) }
    }
  }
  // A job that has left the shop never comes back.
  claim every pub method {
    every id: Int {
      if (old self).is_done_with(id) { @is_done_with(id) }
    }
  }
  // Money only changes hands in a run or at the supplier.
  claim every pub method except [print, buy_ink, sell_ink, buy_twin_press] {
    identical(@books, old @books)
      and identical(@press, old @press)
      and @shelf.owned == old @shelf.owned
  }

pub Shop is Json { jobs as "orders" }

pub fn Shop.new(seed: u32) -> Shop {
  claim result.books.cash == 60 and result.stars == 0 and result.won_on is none
  claim result.shelf.owned == [:yellow, :pink, :blue] and result.press.drums == [none]
  claim result.day == 1 and result.has_new_offers()

  var jobs = Jobs()
  jobs.end_day(0, opening_offers())
  Shop { seed, jobs }
}

// Whether a job's day has come, and it's no longer in the shop.
pub spec fn Shop.is_done_with(self, id: Int) -> Bool {
  id < first_id(@day + 1) and every staged in @jobs.all { staged.job.id != id }
}

// Whether this is still the shop that `before` was, with nothing taken back that it had earned.
pub spec fn Shop.carries_on_from(self, before: Shop) -> Bool {
  @seed == before.seed
    and before.day <= @day <= before.day + 1
    and @books.runs.starts_with(before.books.runs)
    and @books.invested >= before.books.invested
    and @books.cans_sold >= before.books.cans_sold
    and @press.drums.size >= before.press.drums.size
    and (before.won_on is none or @won_on == before.won_on)
    and every id: Int {
      if before.is_done_with(id) { @is_done_with(id) }
    }
}

pub fn Shop.rank(self) -> Rank { Rank.with_stars(@stars) }

pub fn Shop.town(self) -> Town {
  Town { seed: @seed, day: @day, stars: @stars, shelf: @shelf.owned }
}

// A standing order holds a place on the docket from signing until it ends, and its reprints use it.
pub fn Shop.places_used(self) -> Int {
  spec ordinary = @jobs.all.count(staged => staged.stage != :offered and staged.job.reprint is none)
  claim result == ordinary + @diary.running.size and result <= 6

  @jobs.docket().count(staged => not staged.job.is_reprint()) + @diary.running.size
}

pub fn Shop.is_docket_full(self) -> Bool { @places_used() >= docket_size }

pub fn Shop.sign(edit self, order: StandingOrder) -> ignorable Bool {
  claim result
    == ((old @diary.proposals).has(order)
      and old @diary.running.size < 2
      and (old self).places_used() < 6)
  claim if result {
    @diary.running == old @diary.running + [order] and not @diary.proposals.has(order)
  } else {
    identical(self, old self)
  }

  // It's free, and moves no job.
  claim identical(self, Shop { ..old self, diary: @diary })

  not @is_docket_full() and @diary.sign(order)
}

pub fn Shop.accept(edit self, id: Int) -> ignorable Bool {
  claim result == ((old @jobs).has_at(id, :offered) and (old self).places_used() < 6)
  claim if result { @jobs.has_moved(old @jobs, id, :accepted) } else { identical(self, old self) }

  // Reprints use their orders' places, so a free place means that there's room for a job.
  prove @jobs.all.count(staged => staged.stage != :offered)
    <= @jobs.all.count(staged => staged.stage != :offered and not staged.job.is_reprint())
      + @jobs.all.count(staged => staged.job.is_reprint())
  not @is_docket_full() and @jobs.accept(id)
}

pub fn Shop.hand_back(edit self, id: Int) -> ignorable Bool {
  claim result == any staged in old @jobs.all {
    staged.job.id == id and staged.stage != :offered and staged.job.offered_on == @day
  }

  claim if result { @jobs.has_moved(old @jobs, id, :offered) } else { identical(self, old self) }

  claim every staged in old @jobs.all {
    if staged.job.id == id and staged.job.is_reprint() { not result }
  }

  @jobs.hand_back(id, @day)
}

pub fn Shop.put_on_sheet(edit self, id: Int) -> ignorable Bool {
  spec used = (old @jobs.all).sum(staged => if staged.stage == :on_sheet {
    staged.job.format.cells()
  } else {
    0
  })

  claim result == any staged in old @jobs.all {
    staged.job.id == id and staged.stage == :accepted and used + staged.job.format.cells() <= 8
  }

  claim if result { @jobs.has_moved(old @jobs, id, :on_sheet) } else { identical(self, old self) }

  @jobs.put_on_sheet(id)
}

pub fn Shop.take_off_sheet(edit self, id: Int) -> ignorable Bool {
  claim result == (old @jobs).has_at(id, :on_sheet)
  claim if result { @jobs.has_moved(old @jobs, id, :accepted) } else { identical(self, old self) }

  @jobs.take_off_sheet(id)
}

pub fn Shop.toggle_ink(edit self, ink: Ink) { @shelf.toggle(ink) }
pub fn Shop.reorder_ink(edit self, ink: Ink, to: Size) { @shelf.reorder(ink, to) }

// What would happen if the press ran now.
pub fn Shop.preview(self) -> Run {
  spec jobs = @jobs.all.filter(staged => staged.stage == :on_sheet).map(staged => staged.job)
  claim result.inks == @shelf.chosen and result.posters.size == jobs.size
  claim every at, job in jobs { result.posters[at] == Poster(job, @shelf.chosen) }

  // No job on the sheet is left out.
  claim every staged in @jobs.all {
    if staged.stage == :on_sheet {
      any poster in result.posters { poster.job == staged.job }
    }
  }

  // Each poster is for a different job on the sheet, and no ink is in the run twice.
  claim result.posters.all_distinct(poster => poster.job.id)
  claim every poster in result.posters { @jobs.has_at(poster.job.id, :on_sheet) }
  claim result.inks.all_distinct(ink => ink) by { no_ink_is_chosen_twice(@shelf) }
  claim result.inks.size <= 5 and every ink in result.inks { @shelf.owned.has(ink) }
  claim result.posters.sum(poster => poster.job.format.cells()) <= 8

  claim every poster in result.posters {
    poster.inks == result.inks and (result.inks.is_empty() or poster.is_from_a_run())
  }

  // The bill is this press's, and has a wash for each layer that's shown as needing one.
  claim result.bill == @press.bill(@shelf.chosen) and result.layers == @press.layers(@shelf.chosen)
  claim result.bill.washes == result.layers.count(layer => layer.needs_wash)

  Run(@jobs.at(:on_sheet), @shelf.chosen, @press)
}

// Runs the press, which takes the rest of the day. It refuses unless `previewed` is still what
// would happen, so a second click or a change in another tab can't print something unseen.
pub fn Shop.print(edit self, previewed: Run) -> Bool {
  spec bill = (old @press).bill(old @shelf.chosen)
  spec takings = previewed.posters.sum(poster => poster.payment())
  spec bonuses = previewed.posters.sum(poster => poster.bonus())
  claim result
    == (previewed == (old self).preview()
      and not previewed.posters.is_empty()
      and not previewed.inks.is_empty()
      and bill.total() <= old @books.cash + takings + bonuses)
  claim if not result { identical(self, old self) }

  claim if result { @day == old @day + 1 and @has_new_offers() }
  claim if result { @has_todays_reprints() }
  claim if result { @diary.follows(old @diary, old @day, previewed.posters) }

  // The bill is charged once, however many posters share the sheet, and the books get one row.
  claim if result {
    @books.cash == old @books.cash + takings + bonuses - bill.total()
  }

  claim if result {
    @books.runs.last() is some(row)
      and @books.runs == old @books.runs + [row]
      and row.day == old @day
      and row.posters == previewed.posters.size
      and row.takings == takings
      and row.bonuses == bonuses
      and row.bill == bill
  }

  // Each verdict counts, and so does each job that was due and left off the sheet.
  spec earned = previewed.posters.sum(poster => stars_for(poster))
  spec missed = (old @jobs.all)
    .filter(staged => staged.stage == :accepted and staged.job.due_on <= old @day)
    .sum(staged => cost_of_missing(staged.job))
  claim if result { @stars == max(old @stars + earned - missed, 0) }

  // The game is won by a mural with no color outside the museum's tolerance, and only once.
  spec has_good_mural = any poster in previewed.posters {
    poster.job.client == :museum
      and every pair in poster.matches { pair.gap() <= poster.job.tolerance }
  }

  claim if result {
    @won_on == if old @won_on is none and has_good_mural { old @day } else { old @won_on }
  }

  // The drums keep the run's last inks, and the next run starts with none chosen.
  claim if result {
    @press.drums.size == old @press.drums.size and every drum, held in @press.drums {
      held == left_on(old @press.drums, drum, previewed.layers)
    }
  }

  claim if result {
    @shelf.chosen.is_empty() and @shelf.owned == old @shelf.owned
  }

  // The posters that go on the wall are the ones that were previewed.
  claim if result { @wall == (old @wall + previewed.posters).last_items(48) }

  // The docket's other jobs stay as they were, unless they were due, and only reprints join them.
  claim if result {
    every staged in old @jobs.all {
      if staged.stage != :offered {
        @jobs.all.has(staged) == (staged.stage == :accepted and staged.job.due_on > old @day)
      }
    }
  }

  claim every staged in @jobs.all {
    staged.stage == :offered or staged.job.is_reprint() or (old @jobs.all).has(staged)
  }

  // No job is paid twice. Each is in this run once, was on the sheet, and is now done with for
  // good.
  claim if result { previewed.posters.all_distinct(poster => poster.job.id) }
  claim if result {
    every poster in previewed.posters {
      (old @jobs).has_at(poster.job.id, :on_sheet) and @is_done_with(poster.job.id)
    }
  }

  // Nothing is left on the sheet to be charged for or paid for again.
  claim if result {
    every staged in @jobs.all { staged.stage != :on_sheet }
  }

  if previewed != @preview() or obstacle_to(previewed, @books.cash) is not none { return false }
  prove previewed.posters.all_distinct(poster => poster.job.id)
  @books.record(Entry {
    day: @day,
    posters: previewed.posters.size,
    takings: previewed.takings(),
    bonuses: previewed.bonuses(),
    bill: previewed.bill,
  })

  @press.run(previewed.inks)
  @shelf.put_away()
  @jobs.clear_sheet()
  @deliver(previewed)
  @turn_day(previewed.posters)
  true
}

fn Shop.deliver(edit self, run: Run) {
  @wall = (@wall + run.posters).last_items(wall_size).list()
  if @won_on is none and run.posters.any(wins_the_game) { @won_on = @day }
}

// How every day begins. There are four new offers, and the museum makes one of them just if the
// shop has 90 stars, hasn't won, and has no mural on its docket.
pub spec fn Shop.has_new_offers(self) -> Bool {
  is_on_docket = any staged in @jobs.all {
    staged.stage != :offered and staged.job.client == :museum
  }

  is_offered = any staged in @jobs.all { staged.stage == :offered and staged.job.client == :museum }
  @jobs.all.count(staged => staged.stage == :offered) == 4
    and is_offered == (@stars >= 90 and @won_on is none and not is_on_docket)
    and every staged in @jobs.all {
      if staged.stage == :offered {
        staged.job.offered_on == @day and @day + 1 <= staged.job.due_on <= @day + 3
      }
    }
}

// Each day also begins with the reprints that are due on it, and no others, waiting on the docket.
pub spec fn Shop.has_todays_reprints(self) -> Bool {
  opaque
  @jobs.all.filter(staged => staged.job.is_reprint())
    == @diary.reprints_on(@day).map(job => StagedJob { job, stage: :accepted })
}

pub fn Shop.end_day(edit self) {
  claim @day == old @day + 1 and @has_new_offers()
  claim @has_todays_reprints() and @diary.follows(old @diary, old @day, [])

  // Each job that was due costs stars, and an offer that wasn't taken costs none.
  spec missed = (old @jobs.all)
    .filter(staged => staged.stage != :offered and staged.job.due_on <= old @day)
    .sum(staged => cost_of_missing(staged.job))
  claim @stars == max(old @stars - missed, 0)

  // The docket's other jobs stay as they were.
  claim every staged in old @jobs.all {
    if staged.stage != :offered { @jobs.all.has(staged) == (staged.job.due_on > old @day) }
  }

  // Waiting is free.
  claim identical(@books, old @books) and identical(@wall, old @wall)
  claim identical(@press, old @press) and identical(@shelf, old @shelf)
  claim every staged in @jobs.all {
    staged.stage == :offered or staged.job.is_reprint() or (old @jobs.all).has(staged)
  }

  @turn_day([])
}

// Ends a day on which these posters were printed, and have left the docket.
fn Shop.turn_day(edit self, printed: [Poster]) {
  proved require printed.all_distinct(poster => poster.job.id)
  proved require every poster in printed {
    poster.is_from_a_run() and poster.inks.all(ink => @shelf.owned.has(ink))
  }

  claim @day == old @day + 1 and @has_new_offers() and @has_todays_reprints()
  claim @diary.follows(old @diary, old @day, printed)
  claim identical(self, Shop { ..old self, day: @day, stars: @stars, jobs: @jobs, diary: @diary })

  spec missed = (old @jobs.all)
    .filter(staged => staged.stage != :offered and staged.job.due_on <= old @day)
    .sum(staged => cost_of_missing(staged.job))
  claim @stars == max(old @stars + printed.sum(poster => stars_for(poster)) - missed, 0)

  claim every staged in old @jobs.all {
    if staged.stage != :offered { @jobs.all.has(staged) == (staged.job.due_on > old @day) }
  }

  claim every staged in @jobs.all {
    (old @jobs.all).has(staged)
      or (staged.job.id >= first_id(@day)
        and staged.stage == if staged.job.is_reprint() { :accepted } else { :offered })
  }

  prove @jobs.due_by(@day).sum(job => cost_of_missing(job)) == missed
  @stars += star_change(@stars, printed, @jobs.due_by(@day))
  @open_counter()
  @diary.end_day(@day - 1, printed)
  @jobs.add_reprints(@diary.reprints_on(@day))
}

// Moves on to the next day and its offers.
fn Shop.open_counter(edit self) {
  claim identical(self, Shop { ..old self, day: @day, jobs: @jobs })
  claim @day == old @day + 1 and @has_new_offers()
  claim every staged in old @jobs.all {
    if staged.stage != :offered { @jobs.all.has(staged) == (staged.job.due_on > old @day) }
  }

  claim every staged in @jobs.all {
    (old @jobs.all).has(staged) or (staged.stage == :offered and staged.job.id >= first_id(@day))
  }

  // Yesterday's reprints have gone, so today's will find their places and their ids free.
  claim @jobs.all.count(staged => staged.stage != :offered) + @diary.running.size <= 6
  claim every staged in @jobs.all {
    not staged.job.is_reprint()
      and (staged.job.id < first_id(@day) or is_offer_id(staged.job.id, @day))
  }

  @day += 1
  @jobs.end_day(@day - 1, @arrivals())
  prove @jobs.all.count(staged => staged.stage != :offered) + @diary.running.size <= 6
  prove @jobs.all.count(staged => staged.stage != :offered and not staged.job.is_reprint())
    <= @jobs.all.count(staged => staged.stage != :offered)
}

// The museum takes the last place at the counter until it has had its mural.
fn Shop.arrivals(self) -> List<Job> {
  spec is_on_docket = any staged in @jobs.all {
    staged.job.client == :museum and staged.stage != :offered and staged.job.due_on >= @day
  }

  claim result.size == 4 and result.all_distinct(job => job.id)
  claim every job in result { is_offer_id(job.id, @day) }
  claim every job in result { not job.is_reprint() }
  claim every job in result {
    job.offered_on == @day and @day + 1 <= job.due_on <= @day + 3
  }

  claim result.count(job => job.client == :museum)
    == if @stars >= 90 and @won_on is none and not is_on_docket { 1 } else { 0 }

  offers = @town().offers()
  is_on_docket =
    @jobs.docket().any(staged => staged.job.client == :museum and staged.job.due_on >= @day)
  if @rank() != :master or @won_on is not none or is_on_docket { return offers }
  offers.first_items(3).list() + [mural_job(@day)]
}

pub fn Shop.buy_ink(edit self, ink: Ink) -> ignorable Bool {
  claim result == (not (old @shelf.owned).has(ink) and ink.price <= old @books.cash)
  claim if result {
    @shelf.owned.has(ink) and @books.cash == old @books.cash - ink.price
  }

  claim if result { @books.invested == old @books.invested + ink.price }

  // It buys that can alone, and nothing else in the shop changes.
  claim if result {
    @shelf.owned == old @shelf.owned + [ink] and @shelf.chosen == old @shelf.chosen
  }

  claim identical(self, Shop { ..old self, shelf: @shelf, books: @books })

  claim if not result { identical(self, old self) }

  if @shelf.owned.has(ink) or not @books.invest(ink.price) { return false }
  @shelf.stock(ink)
  true
}

pub fn Shop.can_sell(self, ink: Ink) -> Bool {
  @shelf.owned.has(ink)
    and not starting_inks.has(ink)
    and not @diary.running.any(order => order.needs(ink))
    and not @diary.proposals.any(order => order.needs(ink))
}

pub fn Shop.sell_ink(edit self, ink: Ink) -> ignorable Bool {
  spec is_bought = (old @shelf.owned).has(ink) and ink is not :yellow | :pink | :blue
  spec is_needed = any order in old @diary.running + old @diary.proposals {
    order.first.inks.has(ink)
  }

  claim result == (is_bought and not is_needed)
  claim if not result { identical(self, old self) }

  // It pays half of the price, which is neither a run's profit nor a purchase taken back.
  claim if result { 2 * (@books.cash - old @books.cash) == ink.price }
  claim if result { 2 * (@books.cans_sold - old @books.cans_sold) == ink.price }
  claim @books.invested == old @books.invested and identical(@books.runs, old @books.runs)

  // That can alone goes, so it can't be sold again. Nothing else in the shop changes.
  claim if result {
    @shelf.owned == (old @shelf.owned).filter(other => other != ink)
      and @shelf.chosen == (old @shelf.chosen).filter(other => other != ink)
  }

  claim identical(self, Shop { ..old self, shelf: @shelf, books: @books })

  if not @can_sell(ink) { return false }
  @books.record_sale(ink.resale_price())
  @shelf.give_up(ink)
  true
}

pub fn Shop.buy_twin_press(edit self) -> ignorable Bool {
  claim result == (not (old @press).is_twin() and 320 <= old @books.cash)
  claim if result { @press.is_twin() and @books.cash == old @books.cash - 320 }
  claim if result { @books.invested == old @books.invested + 320 }

  // The first drum keeps its ink, and nothing else in the shop changes.
  claim if result { @press.drums == [old @press.drums[0], none] }
  claim identical(self, Shop { ..old self, press: @press, books: @books })

  claim if not result { identical(self, old self) }

  if @press.is_twin() or not @books.invest(twin_press_price) { return false }
  @press.add_drum()
  true
}
