// What a player can do to a shop. The page changes its saved shop only by these.
import ./ink { Ink }
import ./run { Run }
import ./shop { Shop }

pub type Move =
  | accept(id: Int)
  | hand_back(id: Int)
  | put_on_sheet(id: Int)
  | take_off_sheet(id: Int)
  | toggle_ink(Ink)
  | reorder_ink(ink: Ink, to: Size)
  | print(Run)
  | close_early(day: Int)
  | buy_ink(Ink)
  | buy_twin_press

// Returns false if the shop refused the move.
pub fn Move.apply(self, edit shop: Shop) -> Bool {
  claim shop.carries_on_from(old shop)

  match self {
    :accept(id) => return shop.accept(id)
    :hand_back(id) => return shop.hand_back(id)
    :put_on_sheet(id) => return shop.put_on_sheet(id)
    :take_off_sheet(id) => return shop.take_off_sheet(id)
    :toggle_ink(ink) => shop.toggle_ink(ink)
    :reorder_ink(ink, to) => shop.reorder_ink(ink, to)
    :print(run) => return shop.print(run)
    :close_early(day) => if shop.day == day { shop.end_day() } else { return false }
    :buy_ink(ink) => return shop.buy_ink(ink)
    :buy_twin_press => return shop.buy_twin_press()
  }

  true
}
