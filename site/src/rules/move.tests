// Random games, played on a shop and on a plain model of README.md's rules. The model shares only
// the inks' table, the gap between two colors and each morning's offers with the code.
import json
import random { Rng }
import ./color { Color, gap_between, rgb }
import ./job { Job }
import ./poster { Poster }
import ./samples { close_until, flyers, hint_for, print_jobs, sign_all, stocked_shop }

// `next` is the reprint that's to come, with the first poster's id until its day.
data Contract { first_id: Int, first_run: List<Ink>, next: Job }

data Model {
  day: Int = 1,
  cash: Int,
  stars: Int,
  won_on: Int? = none,
  counter: List<Job>,
  waiting: List<Job> = [],
  sheet: List<Job> = [],
  owned: List<Ink>,
  chosen: List<Ink> = [],
  drums: List<Ink?> = [none],
  hung: List<Int> = [],
  proposed: List<Contract> = [],
  signed: List<Contract> = [],
  bonuses: Int = 0,
  spent: Int = 0,
  sold: Int = 0,
}

fn Model.places(self) -> Int {
  (@waiting + @sheet).count(job => job.reprint is none) + @signed.size
}

fn Model.apply(edit self, move: Move) {
  match move {
    :accept(id) => if @places() < 6 { pass_job(id, edit @counter, edit @waiting) }
    :hand_back(id) => if (@waiting + @sheet).any(
      job => job.id == id and job.offered_on == @day and job.reprint is none
    ) {
      pass_job(id, edit @waiting, edit @counter)
      pass_job(id, edit @sheet, edit @counter)
    }
    :sign(order) => if @places() < 6 and @signed.size < 2 {
      @signed += @proposed.filter(contract => contract.first_id == order.first.job.id)
      @proposed.retain(contract => contract.first_id != order.first.job.id)
    }
    :put_on_sheet(id) => {
      jobs = @sheet + @waiting.filter(job => job.id == id)
      cells = jobs.sum(job => job.format.columns * job.format.rows)
      if cells <= 8 { pass_job(id, edit @waiting, edit @sheet) }
    }
    :take_off_sheet(id) => pass_job(id, edit @sheet, edit @waiting)
    :toggle_ink(ink) => if @chosen.has(ink) {
      @chosen.retain(other => other != ink)
    } else if @owned.has(ink) and @chosen.size < 5 {
      @chosen.push(ink)
    }
    :reorder_ink(ink, to) => if @chosen.has(ink) {
      @chosen.retain(other => other != ink)
      @chosen.insert(min(to, @chosen.size), ink)
    }
    :print(_, end) => if @is_as_told(end, @waiting) { @print() }
    :close_early(end) => if @is_as_told(end, @waiting + @sheet) { @end_day(0) }
    :buy_ink(ink) => if not @owned.has(ink) and @cash >= ink.price {
      @cash -= ink.price
      @spent += ink.price
      @owned.push(ink)
    }
    :sell_ink(question) => {
      ink = question.ink
      is_bought = @owned.has(ink) and ink is not :yellow | :pink | :blue
      is_needed = (@signed + @proposed).any(contract => contract.first_run.has(ink))
      if not is_bought or is_needed or question.cans_sold != @sold { return }
      @cash += ink.price / 2
      @sold += ink.price / 2
      @owned.retain(other => other != ink)
      @chosen.retain(other => other != ink)
    }
    :buy_twin_press => if @drums.size == 1 and @cash >= 320 {
      @cash -= 320
      @spent += 320
      @drums.push(none)
    }
  }
}

fn Model.is_as_told(self, end: DayEnd, unprinted: [Job]) -> Bool {
  end.day == @day and end.missed == by_arrival(unprinted.filter(job => job.due_on == @day))
}

fn pass_job(id: Int, edit from: List<Job>, edit to: List<Job>) {
  to += from.filter(job => job.id == id)
  from.retain(job => job.id != id)
}

fn Model.print(edit self) {
  var cash = @cash - 15, drums = copy @drums, earned = 0, has_won = false
  for load in @chosen.chunks(drums.size) {
    kept = load.filter_map(ink => drums.find(ink))
    remaining = [0, 1].filter(drum => not kept.has(drum))
    washed_on = load.filter(ink => not drums.has(ink))
    for at, ink in washed_on { drums[remaining[at]] = ink }
    cash -= 10 + 18 * washed_on.size
  }

  colors = colors_of(@chosen)
  var bonuses = 0, taken = List<Job>(), delights = List<Job>()
  for job in @sheet {
    gaps = job.colors.map(wanted => colors.map(made => gap_between(wanted, made)).min() else 0)
    if gaps.any(gap => gap > job.tolerance) {
      earned -= if job.reprint is none { 2 } else { 4 }
      continue
    }

    is_close = gaps.all(gap => 2 * gap <= job.tolerance)
    cash += if is_close { job.fee * 125 / 100 } else { job.fee }
    earned += if is_close { 2 } else { 1 }
    if job.client == :museum { has_won = true }
    if job.reprint == 3 { bonuses += 2 * job.fee }
    if is_close and job.reprint is none and job.format != :mural { delights.push(job) }
    taken.push(job)
  }

  cash += bonuses
  if @sheet.is_empty() or @chosen.is_empty() or cash < 0 { return }
  @cash = cash
  @bonuses += bonuses
  @drums = drums
  if has_won { @won_on = @day }
  @hung += @sheet.map(job => job.id).sorted()
  @sheet.clear()
  run = replace(edit @chosen, [])
  for edit contract in @signed {
    if taken.has(contract.next) and contract.next.reprint is some(number) and number < 3 {
      contract.next.reprint = number + 1
      contract.next.due_on += 2
    }
  }

  @end_day(earned)
  for job in delights.sorted_by(job => (-job.fee, job.offered_on, job.id)) { @propose(job, run) }
}

fn Model.propose(edit self, job: Job, run: [Ink]) {
  if (@signed + @proposed).any(contract => contract.next.client == job.client) { return }
  made = colors_of(run)
  colors = job.colors.map(wanted => made.sorted_by(color => gap_between(wanted, color))[0])
  next = Job {
    ..job,
    colors,
    tolerance: job.tolerance / 2,
    offered_on: @day,
    due_on: @day + 2,
    reprint: 1,
  }

  @proposed.push(Contract { first_id: job.id, first_run: run, next })
}

// Each bit of a number says whether one of the inks is printed.
fn colors_of(inks: [Ink]) -> List<Color> {
  List.filled_by(1 << inks.size, bits => {
    var color = rgb(255, 255, 255)
    for at, ink in inks {
      if ((bits >> at) & 1) == 0 { continue }
      color = rgb(
        mixed(ink.color.red, color.red),
        mixed(ink.color.green, color.green),
        mixed(ink.color.blue, color.blue),
      )
    }

    color
  })
}

fn mixed(ink: Int, under: Int) -> Int { (2 * ink * (84 * under + 16 * 255) / (100 * 255) + 1) / 2 }

fn Model.end_day(edit self, earned: Int) {
  missed = (@waiting + @sheet).filter(job => job.due_on == @day)
  @stars = max(@stars + earned - missed.sum(job => if job.reprint is none { 1 } else { 3 }), 0)
  @day += 1
  @waiting.retain(job => job.due_on >= @day)
  @sheet.retain(job => job.due_on >= @day)
  @signed.retain(contract => contract.next.due_on >= @day)
  @proposed.clear()
  var id = 10 * @day + 4
  for edit contract in @signed {
    if contract.next.due_on != @day { continue }
    contract.next.id = id
    id += 1
    @waiting.push(contract.next)
  }
}

// Each day has ten ids. Its reprints come after its offers, though the mural's id is higher.
fn by_arrival(jobs: [Job]) -> List<Job> {
  jobs.sorted_by(job => (job.id / 10, job.reprint is not none, job.id))
}

fn play_on_both(edit shop: Shop, edit model: Model, move: Move) {
  _ = move.apply(edit shop)
  day = model.day
  model.apply(move)
  if model.day > day { model.counter = shop.jobs.at(:offered) }
  expect (shop.day, shop.books.cash, shop.stars) == (model.day, model.cash, model.stars)
  expect shop.won_on == model.won_on and shop.press.drums == model.drums
  expect shop.shelf.owned == model.owned and shop.shelf.chosen == model.chosen
  expect shop.jobs.at(:offered) == by_arrival(model.counter)
  expect shop.jobs.at(:accepted) == by_arrival(model.waiting)
  expect shop.jobs.at(:on_sheet) == by_arrival(model.sheet)
  expect shop.wall.map(poster => poster.job.id) == model.hung.last_items(48)
  expect shop.places_used() == model.places()
  expect shop.books.runs.sum(row => row.bonuses) == model.bonuses
  expect (shop.books.invested, shop.books.cans_sold) == (model.spent, model.sold)
  expect_same_posters(shop.diary.running, model.signed)
  expect_same_posters(shop.diary.proposals, model.proposed)
}

fn expect_same_posters(orders: [StandingOrder], contracts: [Contract]) {
  expect orders.map(order => order.first.job.id).sorted()
    == contracts.map(contract => contract.first_id).sorted()
}

// A tab that's behind may have asked about another day, or without naming the jobs that are due.
fn maybe_stale(edit rng: Rng, end: DayEnd) -> DayEnd {
  match rng.below(6) {
    0 => DayEnd { ..end, day: end.day - 1 }
    1 => DayEnd { ..end, missed: [] }
    else => end
  }
}

// Inks that are picked blindly would please nobody, so some turns follow a ticket's hint.
fn random_turn(edit rng: Rng, shop: Shop) -> List<Move> {
  job = (rng.choice(shop.jobs.all) else panic("there are always offers")).job
  ink = Ink.all[rng.below(Ink.all.size)]
  match rng.below(17) {
    0..=2 => [:accept(job.id)]
    3 => [:hand_back(job.id)]
    4 | 5 => [:put_on_sheet(job.id)]
    6 => [:take_off_sheet(job.id)]
    7 | 8 => [:toggle_ink(ink)]
    9 => [:reorder_ink(rng.choice(shop.shelf.chosen) else ink, rng.below(7))]
    10 => [:close_early(maybe_stale(edit rng, DayEnd.by_closing(shop)))]
    11 => if rng.below(4) == 0 { [:buy_twin_press] } else { [:buy_ink(ink)] }
    12 | 13 => [:print(shop.preview(), maybe_stale(edit rng, DayEnd.by_printing(shop)))]
    14 => {
      // The second yes is to the same question, and comes after the can may have been bought again.
      question = SaleQuestion(shop, rng.choice(shop.shelf.chosen + [ink]) else ink)
      moves: List<Move> = [:sell_ink(question), :buy_ink(question.ink), :sell_ink(question)]
      moves.first_items(1 + rng.below(3))
    }
    else => moves_to_plan(shop, job, hint_for(job, shop.shelf.owned) else [])
  }
}

// Swaps the inks that are picked for these, and adds the job to the sheet.
fn moves_to_plan(shop: Shop, job: Job, inks: [Ink]) -> List<Move> {
  toggles = (shop.shelf.chosen + inks).map(ink => Move.toggle_ink(ink))
  toggles + [:accept(job.id), :put_on_sheet(job.id)]
}

fn new_game(seed: u32, is_famous: Bool) -> (Shop, Model) {
  counter = Shop(seed).jobs.at(:offered)
  if is_famous {
    (
      stocked_shop(counter, stars: 95),
      Model { cash: 1000, stars: 95, counter, owned: Ink.all.list() },
    )
  } else {
    (Shop(seed), Model { cash: 60, stars: 0, counter, owned: [:yellow, :pink, :blue] })
  }
}

test "a shop agrees with a plain model, and its save always reads back" (
  seed: u32,
  is_famous: Bool,
) {
  set_time_limit(2m)
  var (shop, model) = new_game(seed, is_famous)
  var rng = random.new(seed)
  for _ in 0..80 {
    for move in random_turn(edit rng, shop) { play_on_both(edit shop, edit model, move) }
    expect json.try_decode<Shop>(json.encode(shop)) == shop
  }
}

// Lays out today's reprints with one of their first runs, or else an offer with its hint.
fn diligent_turn(edit rng: Rng, shop: Shop) -> List<Move> {
  due = shop.jobs.due_by(shop.day).filter(job => job.is_reprint())
  reprint = rng.choice(due) else {
    offer = shop.jobs.at(:offered)[0]
    return moves_to_plan(shop, offer, hint_for(offer, shop.shelf.owned) else [])
  }

  order = shop.diary.running.first_where(running => running.client() == reprint.client)
    else panic("a reprint has a standing order")
  expect Poster(reprint, order.first.inks).worst_gap() == 0
  moves_to_plan(shop, reprint, order.first.inks) + due.map(job => Move.put_on_sheet(job.id))
}

// Random turns alone would hardly ever see a standing order through.
fn play_standing_orders(seed: u32, is_famous: Bool) -> Shop {
  var (shop, model) = new_game(seed, is_famous)
  var rng = random.new(seed), seen = List<StandingOrder>()
  for day in 1..=12 {
    // Some of these have lapsed, or are signed already.
    seen += shop.diary.proposals
    signings = seen.last_items(3).map(order => Move.sign(order))
    for move in diligent_turn(edit rng, shop) + signings {
      play_on_both(edit shop, edit model, move)
    }

    for _ in 0..rng.below(4) {
      if shop.day > day { break }
      for move in random_turn(edit rng, shop) { play_on_both(edit shop, edit model, move) }
    }

    if shop.day == day {
      play_on_both(edit shop, edit model, :print(shop.preview(), DayEnd.by_printing(shop)))
    }

    if shop.day == day {
      play_on_both(edit shop, edit model, :close_early(DayEnd.by_closing(shop)))
    }

    expect json.try_decode<Shop>(json.encode(shop)) == shop
  }

  shop
}

test "a shop with standing orders agrees with the model" (seed: u32, is_famous: Bool) {
  set_time_limit(2m)
  _ = play_standing_orders(seed, is_famous)
}

test "those games earn bonuses, and have reprints rejected" {
  posters =
    List.filled_by(20, seed => play_standing_orders(u32(seed), true)).flat_map(shop => shop.wall)
  expect posters.any(poster => poster.bonus() > 0)
    and posters.any(poster => poster.breaks_its_order())
}

test "the model agrees that a reprint comes after a mural that was offered that day" {
  var shop = stocked_shop(flyers(1), stars: 95)
  print_jobs(edit shop, flyers(1), [:yellow])
  sign_all(edit shop)
  close_until(edit shop, 4)
  expect shop.accept(49)
  docket = shop.jobs.at(:accepted)
  expect docket.map(job => job.id) == [49, 44] and by_arrival(docket.reversed()) == docket
}

test "an ink that can't be picked, or isn't in the run to be reordered, is a refused move" {
  var shop = stocked_shop([], bought: [:aqua, :orange, :violet])
  expect not Move.toggle_ink(:gold).apply(edit shop)
  for ink in Ink.all[..5] { expect Move.toggle_ink(ink).apply(edit shop) }
  expect not Move.toggle_ink(:violet).apply(edit shop)
  expect not Move.reorder_ink(:violet, 0).apply(edit shop)
  expect Move.reorder_ink(:aqua, 0).apply(edit shop) and Move.toggle_ink(:pink).apply(edit shop)
  expect shop.shelf.chosen == [:aqua, :yellow, :blue, :orange]
}
