// What a run costs and earns, line by line.
import ../rules/press { paper_price, pass_price, wash_price }
import ../rules/run { Run }
import ./wording { dollars }

pub view Receipt(run: Run) {
  live bill = run.bill
  live paying = run.posters.size - run.rejects().size
  live finished = run.posters.count(poster => poster.bonus() > 0)

  <dl class="receipt">
    <Line label="Paper" detail="{@bill.sheets} × ${paper_price}" amount={-@bill.paper_cost()}/>
    <Line label="Passes" detail="{@bill.passes} × ${pass_price}" amount={-@bill.pass_cost()}/>
    <Line label="Washes" detail="{@bill.washes} × ${wash_price}" amount={-@bill.wash_cost()}/>
    <Line
      label="Fees and tips"
      detail="{@paying} of {run.posters.size} paying"
      amount={run.takings()}
    />
    if @finished > 0 {
      <Line
        label="Bonuses"
        detail={@finished.with_noun("standing order", "standing orders")}
        amount={run.bonuses()}
      />
    }
    <div class="total" class.bad={run.profit() < 0} class.good={run.profit() > 0}>
      <dt>
        if run.profit() < 0 { "Loss" } else { "Profit" }
      </dt>
      <dd>{dollars(run.profit())}</dd>
    </div>
  </dl>
}

view Line(label: Str, detail: Str, amount: Int) {
  <div><dt>"{label} " <small class="muted">{detail}</small></dt><dd>{dollars(amount)}</dd></div>
}
