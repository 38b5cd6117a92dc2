// Buying from the supplier, and selling cans back.
part of shop

pub const twin_press_price = 320

pub fn Shop.buy_ink(edit self, ink: Ink) -> ignorable Bool {
  claim result == (not (old @shelf.owned).has(ink) and ink.price <= old @books.cash)
  claim if result {
    @shelf.owned.has(ink) and @books.cash == old @books.cash - ink.price
  }

  claim if result { @books.invested == old @books.invested + ink.price }

  // It buys that can alone, and nothing else in the shop changes.
  claim if result {
    @shelf.owned == old @shelf.owned + [ink] and @shelf.chosen == old @shelf.chosen
  }

  claim identical(self, Shop { ..old self, shelf: @shelf, books: @books })

  claim if not result { identical(self, old self) }

  if @shelf.owned.has(ink) or not @books.invest(ink.price) { return false }
  @shelf.stock(ink)
  true
}

pub type SaleRefusal =
  | not_bought
  | needed_by_order(StandingOrder)
  | needed_by_proposal(StandingOrder)

// Of those who need the can, this names the one who needs it longest. The order that was signed
// last is the one that ends last.
pub fn Shop.refusal_to_sell(self, ink: Ink) -> SaleRefusal? {
  if not @shelf.owned.has(ink) or starting_inks.has(ink) { return :not_bought }
  if @diary.running.last_where(order => order.needs(ink)) is some(order) {
    return :needed_by_order(order)
  }

  proposal = try @diary.proposals.first_where(order => order.needs(ink))
  :needed_by_proposal(proposal)
}

pub fn Shop.sell_ink(edit self, ink: Ink) -> ignorable Bool {
  spec is_bought = (old @shelf.owned).has(ink) and ink is not :yellow | :pink | :blue
  spec is_needed = any order in old @diary.running + old @diary.proposals {
    order.first.inks.has(ink)
  }

  claim result == (is_bought and not is_needed)
  claim if not result { identical(self, old self) }

  // It pays half of the price, which is neither a run's profit nor a purchase taken back.
  claim if result { 2 * (@books.cash - old @books.cash) == ink.price }
  claim if result { 2 * (@books.cans_sold - old @books.cans_sold) == ink.price }
  claim @books.invested == old @books.invested and identical(@books.runs, old @books.runs)

  // That can alone goes, so it can't be sold again. Nothing else in the shop changes.
  claim if result {
    @shelf.owned == (old @shelf.owned).filter(other => other != ink)
      and @shelf.chosen == (old @shelf.chosen).filter(other => other != ink)
  }

  claim identical(self, Shop { ..old self, shelf: @shelf, books: @books })

  if @refusal_to_sell(ink) is not none { return false }
  @books.record_sale(ink.resale_price())
  @shelf.give_up(ink)
  true
}

pub fn Shop.buy_twin_press(edit self) -> ignorable Bool {
  claim result == (not (old @press).is_twin() and 320 <= old @books.cash)
  claim if result { @press.is_twin() and @books.cash == old @books.cash - 320 }
  claim if result { @books.invested == old @books.invested + 320 }

  // The first drum keeps its ink, and nothing else in the shop changes.
  claim if result { @press.drums == [old @press.drums[0], none] }
  claim identical(self, Shop { ..old self, press: @press, books: @books })

  claim if not result { identical(self, old self) }

  if @press.is_twin() or not @books.invest(twin_press_price) { return false }
  @press.add_drum()
  true
}
