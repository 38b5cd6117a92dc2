// The shop that's being played, which is saved after every move.
import storage
import widgets/toasts
import ./backup { Backup }
import ./rules/hint { hints_for }
import ./rules/ink { Ink }
import ./rules/job { Job }
import ./rules/move { DayEnd, Move, SaleQuestion }
import ./rules/run { Run }
import ./rules/shop { Shop }
import ./rules/standing_order { StandingOrder }

pub data Delivery { run: Run, day: Int, stars_before: Int, stars_after: Int }

// The run that has just been printed, until the player has seen it.
pub var delivery: Delivery? = none

var first_seed = new_seed()
var is_recovering = true

live saved = storage.slot("shop", stand_in())
pub live shop = @saved.value
pub live preview = @shop.preview()
pub live previewed_end = DayEnd.by_printing(@shop)

// The search for hints is slow enough that it should run only when the jobs or the shelf change.
// The standing orders are sorted so that signing one is no such change.
live standing_orders = @shop.diary.running + @shop.diary.proposals

live jobs = @shop.jobs.all.map(staged => staged.job)
  + @standing_orders.map(order => order.terms()).sorted_by(job => job.id)

live owned = @shop.shelf.owned

// Each job's hint, by its id. The tickets and the supplier both read these.
pub live hints = by_id(@jobs, hints_for(@jobs, @owned))

// A tab that read the shop before its save was spoiled still has it, and has lost nothing.
pub live has_lost_save = @saved.is_unreadable and @saved.found is none

fn by_id(jobs: [Job], hints: [List<Ink>?]) -> Map<Int, List<Ink>> {
  var found = Map<Int, List<Ink>>()
  for at, job in jobs {
    if hints[at] is some(hint) { found[job.id] = hint }
  }

  found
}

// The shop that's played until one has been saved, or if the save can't be read.
fn stand_in() -> Shop { Shop(@first_seed) }

fn new_seed() -> u32 { u32(Random.below(1_000_000_000)) }

// Every move is saved here, and is made on the newest save, which may be another tab's.
fn play(move: Move) -> ignorable Bool {
  claim never uses Shop.new except [stand_in]

  is_made = @saved.change(it => move.apply(edit it))
  back_up()
  is_made
}

pub fn accept(id: Int) { play(:accept(id)) }
pub fn hand_back(id: Int) { play(:hand_back(id)) }
pub fn sign(order: StandingOrder) { play(:sign(order)) }
pub fn put_on_sheet(id: Int) { play(:put_on_sheet(id)) }
pub fn take_off_sheet(id: Int) { play(:take_off_sheet(id)) }

pub fn toggle_ink(ink: Ink) { play(:toggle_ink(ink)) }
pub fn reorder_ink(ink: Ink, to: Size) { play(:reorder_ink(ink, to)) }

pub fn print_earlier(ink: Ink) {
  at = @shop.shelf.chosen.find(ink) else return
  if at > 0 { reorder_ink(ink, at - 1) }
}

pub fn print(run: Run, end: DayEnd) {
  stars_before = @shop.stars
  if play(:print(run, end)) {
    @delivery = Delivery { run, day: end.day, stars_before, stars_after: @shop.stars }
  } else {
    toasts.show(
      "The shop has changed since you previewed this run, so nothing was printed.",
      kind: :warning,
    )
  }
}

pub fn dismiss_delivery() { @delivery = none }

pub fn close_early(end: DayEnd) { play(:close_early(end)) }

pub fn buy_ink(ink: Ink) { play(:buy_ink(ink)) }
pub fn buy_twin_press() { play(:buy_twin_press) }

pub fn sell_ink(question: SaleQuestion) {
  if not play(:sell_ink(question)) {
    toasts.show("The shop has changed since you were asked, so nothing was sold.", kind: :warning)
  }
}

pub fn start_over() {
  @saved.set(Shop(new_seed()))
  back_up()
}

action back_up() {
  restart if running

  // Until it has been read, the last backup may be all that's left of some moves.
  await until not @is_recovering
  newest = Backup(@shop)
  if not @saved.has_failed { newest.mark_as_reached() }
  await newest.write()
}

task open_shop {
  if await backup.find_newer() is some(newer) { restore(newer) }
  @is_recovering = false
}

// This also undoes any move that was made on the older shop while the backup was being read.
fn restore(newer: Backup) {
  claim never uses Shop.new except [stand_in]

  @saved.set(newer.shop)
  if not @saved.has_failed { newer.mark_as_reached() }
  @delivery = none
}
