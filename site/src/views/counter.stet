// Today's offers.
import ../game
import ../rules/job { Job }
import ./job_card { JobCard }
import ./swatches { InkName }

pub view Counter() {
  // An accepted job leaves a gap, so that the next ticket doesn't slide under the pointer.
  live todays = game.shop.orders.all.filter(order => order.job.offered_on == game.shop.day)

  <section id="counter" tabindex="-1" aria-label="At the counter">
    <div class="heading">
      <h2>"At the counter"</h2>
      if game.shop.is_docket_full() {
        <p class="bad">"Your docket is full, so print something first."</p>
      } else if game.shop.day > 1 {
        <p class="fashion muted">
          "In fashion:" for ink in game.shop.town().fashion() { <InkName ink={ink}/> }
        </p>
      }
    </div>
    <ul class="bare offers ticket-row" key={game.shop.day}>
      for order in @todays key order.job.id {
        if order.stage == :offered { <Offer job={order.job}/> } else { <Taken job={order.job}/> }
      }
    </ul>
  </section>
}

view Offer(job: Job) {
  <JobCard job={job}>
    <button
      class="small"
      aria-label="Accept {job.client.label}"
      disabled={game.shop.is_docket_full()}
      on.click={game.accept(job.id)}
    >
      "Accept"
    </button>
  </JobCard>
}

view Taken(job: Job) {
  <li class="placeholder">
    <p>"You've accepted the job for " <b>{job.client.label}</b></p>
    <button
      class="link"
      aria-label="Hand back {job.client.label}"
      on.click={game.hand_back(job.id)}
    >
      "Hand back"
    </button>
  </li>
}
