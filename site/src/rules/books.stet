// The shop's money, and where all of it came from and went.
import json { Json }
import ./job { Dollars }
import ./press { Bill }

pub const starting_cash = 60

// The takings are the fees and tips.
pub data Entry is Json {
  day: Int,
  posters: Size,
  takings: Dollars,
  bonuses: Dollars = 0,
  bill: Bill,
}

pub fn Entry.profit(self) -> Int { @takings + @bonuses - @bill.total() }

pub type Books {
  pub readonly cash: Int = starting_cash,
  pub readonly runs: List<Entry> = [],
  pub readonly invested: Int = 0,
  pub readonly cans_sold: Dollars = 0,
}
  // Every dollar is accounted for, and the shop is never in debt.
  claim @cash
    == starting_cash
      + @runs.sum(entry => entry.takings + entry.bonuses - entry.bill.total())
      - @invested
      + @cans_sold
  claim @cash >= 0

pub Books is Json

pub fn Books.new() -> Books { Books {} }

pub fn Books.record(edit self, entry: Entry) {
  proved require @cash + entry.profit() >= 0

  @cash += entry.profit()
  @runs.push(entry)
}

// Returns false if there isn't the money.
pub fn Books.invest(edit self, price: Dollars) -> Bool {
  if price > @cash { return false }
  @cash -= price
  @invested += price
  true
}

pub fn Books.record_sale(edit self, amount: Dollars) {
  @cash += amount
  @cans_sold += amount
}
