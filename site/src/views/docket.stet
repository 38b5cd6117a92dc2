// The jobs that the shop has promised to print.
import ../game
import ../rules/orders { Order, docket_size }
import ./job_card { JobCard }

pub view Docket() {
  live orders = game.shop.orders.docket()
  live held = game.shop.diary.running.size

  <section id="docket" tabindex="-1" aria-label="Your docket">
    <div class="heading">
      <h2>"Your docket"</h2>
      <p id="places" class="muted">"{game.shop.places_used()} of {docket_size}"</p>
      if @held > 0 { <p id="held" class="muted">"({@held} for the diary)"</p> }
    </div>
    <ul class="bare ticket-stack">
      for order in @orders key order.job.id { <Promise order={order}/> }
      if @orders.is_empty() {
        <li class="placeholder">
          "Jobs that you accept wait here until you print them, or until they're overdue."
        </li>
      }
    </ul>
  </section>
}

view Promise(order: Order) {
  <JobCard job={order.job} is_promised class.on-sheet={order.stage == :on_sheet}>
    <SheetButton order={order}/>
  </JobCard>
}

view SheetButton(order: Order) {
  live is_on = order.stage == :on_sheet
  live fits = @is_on or order.job.format.cells() <= game.shop.orders.free_cells()
  live words = if @is_on { "Take off" } else if @fits { "Put on sheet" } else { "No room" }

  <button
    class="small"
    class.ghost={@is_on}
    aria-label="{@words}: {order.job.client.label}"
    disabled={not @fits}
    on.click={
      if @is_on { game.take_off_sheet(order.job.id) } else { game.put_on_sheet(order.job.id) }
    }
  >
    {@words}
  </button>
}
