// The standing orders that the shop has signed, and the days that they still need.
import ../game
import ../rules/diary { most_standing_orders }
import ./job_card { StandingOrderCard }

pub view Diary() {
  live running = game.shop.diary.running

  <section id="diary" aria-label="The diary">
    <div class="heading">
      <h2>"The diary"</h2>
      <p class="muted">"{@running.size} of {most_standing_orders} standing orders"</p>
    </div>
    <ul class="bare ticket-stack">
      for order in @running key order.first.job.id { <StandingOrderCard order={order}/> }
      if @running.is_empty() {
        <li class="placeholder">
          "Delight a client, and the next day they'll propose a standing order."
        </li>
      }
    </ul>
  </section>
}
