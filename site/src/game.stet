// The shop that's being played, and the moves that the views make on it.
import widgets/toasts
import ./rules/ink { Ink }
import ./rules/move { DayEnd, SaleQuestion }
import ./rules/run { Run }
import ./rules/standing_order { StandingOrder }
import ./saving { play }

pub data Delivery { run: Run, day: Int, stars_before: Int, stars_after: Int }

// The run that has just been printed, until the player has seen it.
pub var delivery: Delivery? = none

pub live shop = saving.shop
pub live preview = @shop.preview()
pub live previewed_end = DayEnd.by_printing(@shop)

pub fn accept(id: Int) { play(:accept(id)) }
pub fn hand_back(id: Int) { play(:hand_back(id)) }
pub fn sign(order: StandingOrder) { play(:sign(order)) }
pub fn put_on_sheet(id: Int) { play(:put_on_sheet(id)) }
pub fn take_off_sheet(id: Int) { play(:take_off_sheet(id)) }

pub fn toggle_ink(ink: Ink) { play(:toggle_ink(ink)) }
pub fn reorder_ink(ink: Ink, to: Size) { play(:reorder_ink(ink, to)) }

pub fn print_earlier(ink: Ink) {
  at = @shop.shelf.chosen.find(ink) else return
  if at > 0 { reorder_ink(ink, at - 1) }
}

pub fn print(run: Run, end: DayEnd) {
  stars_before = @shop.stars
  if play(:print(run, end)) {
    @delivery = Delivery { run, day: end.day, stars_before, stars_after: @shop.stars }
  } else {
    toasts.show(
      "The shop has changed since you previewed this run, so nothing was printed.",
      kind: :warning,
    )
  }
}

pub fn dismiss_delivery() { @delivery = none }

pub fn close_early(end: DayEnd) { play(:close_early(end)) }

pub fn buy_ink(ink: Ink) { play(:buy_ink(ink)) }
pub fn buy_twin_press() { play(:buy_twin_press) }

pub fn sell_ink(question: SaleQuestion) {
  if not play(:sell_ink(question)) {
    toasts.show("The shop has changed since you were asked, so nothing was sold.", kind: :warning)
  }
}
