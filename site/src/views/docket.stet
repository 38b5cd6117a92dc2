// The jobs that the shop has promised to print.
import ../game
import ../rules/orders { Order, docket_size }
import ./job_card { JobCard }

pub view Docket() {
  live orders = game.shop.orders.docket()

  <section id="docket" tabindex="-1" aria-label="Your docket">
    <div class="heading">
      <h2>"Your docket"</h2>
      <p class="muted">"{@orders.size} of {docket_size}"</p>
    </div>
    <ul class="bare">
      for order in @orders key order.job.id { <Promise order={order}/> }
      if @orders.is_empty() {
        <li class="placeholder">
          "Jobs that you accept wait here until you print them, or until they're overdue."
        </li>
      }
    </ul>
  </section>
}

view Promise(order: Order) {
  live job = order.job

  <JobCard job={@job}>
    if order.stage == :accepted and @job.offered_on == game.shop.day {
      <button
        class="small ghost"
        aria-label="Hand back {@job.client.label}"
        on.click={game.hand_back(@job.id)}
      >
        "Hand back"
      </button>
    }
  </JobCard>
}
