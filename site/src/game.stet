// The shop that's being played, which is saved after every move.
import storage
import widgets/toasts
import ./rules/ink { Ink }
import ./rules/run { Run }
import ./rules/shop { Shop }

pub data Delivery { run: Run, day: Int, stars_before: Int, stars_after: Int }

// The run that has just been printed, until the player has seen it.
pub var delivery: Delivery? = none

var first_seed = new_seed()

live saved = storage.slot("shop", Shop(@first_seed))
pub live shop = @saved.value
pub live preview = @shop.preview()

fn new_seed() -> u32 { u32(Random.below(1_000_000_000)) }

pub fn accept(id: Int) { @saved.change(it => _ = it.accept(id)) }
pub fn hand_back(id: Int) { @saved.change(it => _ = it.hand_back(id)) }
pub fn put_on_sheet(id: Int) { @saved.change(it => _ = it.put_on_sheet(id)) }
pub fn take_off_sheet(id: Int) { @saved.change(it => _ = it.take_off_sheet(id)) }

pub fn toggle_ink(ink: Ink) { @saved.change(it => it.toggle_ink(ink)) }
pub fn reorder_ink(ink: Ink, to: Size) { @saved.change(it => it.reorder_ink(ink, to)) }

pub fn print_earlier(ink: Ink) {
  at = @shop.shelf.chosen.find(ink) else return
  if at > 0 { reorder_ink(ink, at - 1) }
}

pub fn print(run: Run) {
  (day, stars_before) = (@shop.day, @shop.stars)
  if @saved.change(it => it.print(run)) {
    @delivery = Delivery { run, day, stars_before, stars_after: @shop.stars }
  } else {
    toasts.show(
      "The run has changed since you previewed it, so nothing was printed.",
      kind: :warning,
    )
  }
}

pub fn dismiss_delivery() { @delivery = none }

// This names the day, in case another tab has already ended it.
pub fn close_early(day: Int) {
  @saved.change(it => if it.day == day { it.end_day() })
}

pub fn buy_ink(ink: Ink) { @saved.change(it => _ = it.buy_ink(ink)) }
pub fn buy_twin_press() { @saved.change(it => _ = it.buy_twin_press()) }

pub fn start_over() { @saved.set(Shop(new_seed())) }
