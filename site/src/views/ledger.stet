// The books, with a row for each run.
import fields { Fields }
import extra/data_table
import ../game
import ../rules/books { Entry, starting_cash }
import ./wording { dollars }

// Costs are negative, so that a row adds up to its profit.
data Row {
  day: Int,
  posters: Int,
  paper: Int,
  passes: Int,
  washes: Int,
  takings: Int,
  bonuses: Int,
  profit: Int,
}

Row is Fields

fn row_of(entry: Entry) -> Row {
  Row {
    day: entry.day,
    posters: entry.posters,
    paper: -entry.bill.paper_cost(),
    passes: -entry.bill.pass_cost(),
    washes: -entry.bill.wash_cost(),
    takings: entry.takings,
    bonuses: entry.bonuses,
    profit: entry.profit(),
  }
}

pub view Ledger() {
  live accounts = game.shop.books
  live columns = [
    data_table.column("day", "Day", numeric: true),
    data_table.column("posters", "Posters", numeric: true),
    data_table.column("paper", "Paper", numeric: true),
    data_table.column("passes", "Passes", numeric: true),
    data_table.column("washes", "Washes", numeric: true),
    data_table.column("takings", "Fees and tips", numeric: true),
    data_table.column("bonuses", "Bonuses", numeric: true),
    data_table.column("profit", "Profit", numeric: true),
  ]
  live table =
    data_table.table(@accounts.runs.map(row_of), row => "{row.day}", @columns, default_sort: "-day")

  <div class="heading"><h2>"The books"</h2></div>
  <div class="slip books">
    <dl class="stats">
      <div><dt>"You began with"</dt><dd>{dollars(starting_cash)}</dd></div>
      <div>
        <dt>"Profit on runs"</dt><dd>{dollars(@accounts.runs.sum(entry => entry.profit()))}</dd>
      </div>
      <div><dt>"At the supplier"</dt><dd>{dollars(-@accounts.invested)}</dd></div>
      <div><dt>"Cans sold"</dt><dd>{dollars(@accounts.cans_sold)}</dd></div>
      <div><dt>"In the till"</dt><dd>{dollars(@accounts.cash)}</dd></div>
    </dl>
    <data_table.Table table={@table} label="Press runs" empty="The press hasn't run yet.">
      view cell(row, field) {
        number = @table.cell_text(row, field)
        if field is "day" | "posters" { {number} } else { {dollars(amount_in(row, field))} }
      }
    </data_table.Table>
    <data_table.Footer table={@table}/>
  </div>
}

fn amount_in(row: Row, field: Str) -> Int {
  match field {
    "paper" => row.paper
    "passes" => row.passes
    "washes" => row.washes
    "takings" => row.takings
    "bonuses" => row.bonuses
    else => row.profit
  }
}
