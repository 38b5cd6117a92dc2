// Today's offers.
import ../game
import ../rules/job { Job }
import ./job_card { JobCard }
import ./swatches { InkName }

pub view Counter() {
  live offers = game.shop.jobs.at(:offered)

  // With a tabindex, this catches the keyboard's focus when "Accept" leaves with its ticket.
  <section id="counter" tabindex="-1" aria-label="At the counter">
    <div class="heading">
      <h2>"At the counter"</h2>
      if @offers.is_empty() {
        <p class="muted">"You've accepted all of today's offers."</p>
      }
      if game.shop.is_docket_full() {
        <p class="bad">"Your docket is full, so print something first."</p>
      } else if game.shop.day > 1 {
        <p class="fashion muted">
          "In fashion:" for ink in game.shop.town().fashion() { <InkName ink={ink}/> }
        </p>
      }
    </div>
    <ul class="bare offers ticket-row" key={game.shop.day}>
      for job in @offers { <Offer job={job}/> }
    </ul>
  </section>
}

view Offer(job: Job) {
  <JobCard job={job}>
    <button
      class="small"
      aria-label="Accept {job.client.label}"
      disabled={game.shop.is_docket_full()}
      on.click={game.accept(job.id)}
    >
      "Accept"
    </button>
  </JobCard>
}
