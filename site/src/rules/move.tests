// Random games, played on a shop and on a plain model of README.md's rules. The model shares only
// the inks' table, the gap between two colors and each morning's offers with the code.
import json
import random { Rng }
import ./color { Color, gap_between, rgb }
import ./job { Job }
import ./recipe { recipe_for }
import ./shop { stocked_shop }

data Model {
  day: Int = 1,
  cash: Int,
  stars: Int,
  won_on: Int? = none,
  counter: List<Job>,
  waiting: List<Job> = [],
  sheet: List<Job> = [],
  owned: List<Ink>,
  chosen: List<Ink> = [],
  drums: List<Ink?> = [none],
  hung: List<Int> = [],
}

fn Model.apply(edit self, move: Move) {
  match move {
    :accept(id) => if @waiting.size + @sheet.size < 6 { pass_job(id, edit @counter, edit @waiting) }
    :hand_back(id) => if (@waiting + @sheet).any(job => job.id == id and job.offered_on == @day) {
      pass_job(id, edit @waiting, edit @counter)
      pass_job(id, edit @sheet, edit @counter)
    }
    :sign(_) => panic("these games sign nothing yet")
    :put_on_sheet(id) => {
      jobs = @sheet + @waiting.filter(job => job.id == id)
      cells = jobs.sum(job => job.format.columns * job.format.rows)
      if cells <= 8 { pass_job(id, edit @waiting, edit @sheet) }
    }
    :take_off_sheet(id) => pass_job(id, edit @sheet, edit @waiting)
    :toggle_ink(ink) => if @chosen.has(ink) {
      @chosen.retain(other => other != ink)
    } else if @owned.has(ink) and @chosen.size < 5 {
      @chosen.push(ink)
    }
    :reorder_ink(ink, to) => if @chosen.has(ink) {
      @chosen.retain(other => other != ink)
      @chosen.insert(min(to, @chosen.size), ink)
    }
    :print(_, end) => if @is_as_told(end, @waiting) { @print() }
    :close_early(end) => if @is_as_told(end, @waiting + @sheet) { @end_day(0) }
    :buy_ink(ink) => if not @owned.has(ink) and @cash >= ink.price {
      @cash -= ink.price
      @owned.push(ink)
    }
    :buy_twin_press => if @drums.size == 1 and @cash >= 320 {
      @cash -= 320
      @drums.push(none)
    }
  }
}

fn Model.is_as_told(self, end: DayEnd, unprinted: [Job]) -> Bool {
  end.day == @day and end.missed == by_id(unprinted.filter(job => job.due_on == @day))
}

fn pass_job(id: Int, edit from: List<Job>, edit to: List<Job>) {
  to += from.filter(job => job.id == id)
  from.retain(job => job.id != id)
}

fn Model.print(edit self) {
  var cash = @cash - 15, drums = copy @drums, earned = 0, has_won = false
  for load in @chosen.chunks(drums.size) {
    kept = load.filter_map(ink => drums.find(ink))
    remaining = [0, 1].filter(drum => not kept.has(drum))
    washed_on = load.filter(ink => not drums.has(ink))
    for at, ink in washed_on { drums[remaining[at]] = ink }
    cash -= 10 + 18 * washed_on.size
  }

  colors = colors_of(@chosen)
  for job in @sheet {
    gaps = job.colors.map(wanted => colors.map(made => gap_between(wanted, made)).min() else 0)
    if gaps.any(gap => gap > job.tolerance) {
      earned -= 2
      continue
    }

    is_close = gaps.all(gap => 2 * gap <= job.tolerance)
    cash += if is_close { job.fee * 125 / 100 } else { job.fee }
    earned += if is_close { 2 } else { 1 }
    if job.client == :museum { has_won = true }
  }

  if @sheet.is_empty() or @chosen.is_empty() or cash < 0 { return }
  @cash = cash
  @drums = drums
  if has_won { @won_on = @day }
  @hung += @sheet.map(job => job.id).sorted()
  @sheet.clear()
  @chosen.clear()
  @end_day(earned)
}

// Each bit of a number says whether one of the inks is printed.
fn colors_of(inks: [Ink]) -> List<Color> {
  List.filled_by(1 << inks.size, bits => {
    var color = rgb(255, 255, 255)
    for at, ink in inks {
      if ((bits >> at) & 1) == 0 { continue }
      color = rgb(
        mixed(ink.color.red, color.red),
        mixed(ink.color.green, color.green),
        mixed(ink.color.blue, color.blue),
      )
    }

    color
  })
}

fn mixed(ink: Int, under: Int) -> Int { (2 * ink * (84 * under + 16 * 255) / (100 * 255) + 1) / 2 }

fn Model.end_day(edit self, earned: Int) {
  missed = (@waiting + @sheet).count(job => job.due_on == @day)
  @stars = max(@stars + earned - missed, 0)
  @day += 1
  @waiting.retain(job => job.due_on >= @day)
  @sheet.retain(job => job.due_on >= @day)
}

fn by_id(jobs: [Job]) -> List<Job> { jobs.sorted_by(job => job.id) }

fn play_on_both(edit shop: Shop, edit model: Model, move: Move) {
  _ = move.apply(edit shop)
  day = model.day
  model.apply(move)
  if model.day > day { model.counter = shop.orders.jobs_at(:offered) }
  expect (shop.day, shop.books.cash, shop.stars) == (model.day, model.cash, model.stars)
  expect shop.won_on == model.won_on and shop.press.drums == model.drums
  expect shop.shelf.owned == model.owned and shop.shelf.chosen == model.chosen
  expect shop.orders.jobs_at(:offered) == by_id(model.counter)
  expect shop.orders.jobs_at(:accepted) == by_id(model.waiting)
  expect shop.orders.jobs_at(:on_sheet) == by_id(model.sheet)
  expect shop.wall.map(poster => poster.job.id) == model.hung.last_items(48)
}

// A tab that's behind may have asked about another day, or without naming the jobs that are due.
fn maybe_stale(edit rng: Rng, end: DayEnd) -> DayEnd {
  match rng.below(6) {
    0 => DayEnd { ..end, day: end.day - 1 }
    1 => DayEnd { ..end, missed: [] }
    else => end
  }
}

// Inks that are picked blindly would please nobody, so some turns follow a ticket's hint.
fn random_turn(edit rng: Rng, shop: Shop) -> List<Move> {
  job = (rng.choice(shop.orders.all) else panic("there are always offers")).job
  ink = Ink.all[rng.below(Ink.all.size)]
  match rng.below(16) {
    0..=2 => [:accept(job.id)]
    3 => [:hand_back(job.id)]
    4 | 5 => [:put_on_sheet(job.id)]
    6 => [:take_off_sheet(job.id)]
    7 | 8 => [:toggle_ink(ink)]
    9 => [:reorder_ink(rng.choice(shop.shelf.chosen) else ink, rng.below(7))]
    10 => [:close_early(maybe_stale(edit rng, DayEnd.by_closing(shop)))]
    11 => if rng.below(4) == 0 { [:buy_twin_press] } else { [:buy_ink(ink)] }
    12 | 13 => [:print(shop.preview(), maybe_stale(edit rng, DayEnd.by_printing(shop)))]
    else => {
      hinted = recipe_for(job, shop.shelf.owned) else []
      toggles = (shop.shelf.chosen + hinted).map(each_ink => Move.toggle_ink(each_ink))
      toggles + [:accept(job.id), :put_on_sheet(job.id)]
    }
  }
}

test "a shop agrees with a plain model, and its save always reads back" (
  seed: u32,
  is_famous: Bool,
) {
  set_time_limit(2m)
  var shop = if is_famous {
    stocked_shop(Shop(seed).orders.jobs_at(:offered), stars: 95)
  } else {
    Shop(seed)
  }

  var model = Model {
    cash: if is_famous { 1000 } else { 60 },
    stars: if is_famous { 95 } else { 0 },
    counter: shop.orders.jobs_at(:offered),
    owned: if is_famous { Ink.all.list() } else { [:yellow, :pink, :blue] },
  }

  var rng = random.new(seed)
  for _ in 0..80 {
    for move in random_turn(edit rng, shop) { play_on_both(edit shop, edit model, move) }
    expect json.try_decode<Shop>(json.encode(shop)) == shop
  }
}
