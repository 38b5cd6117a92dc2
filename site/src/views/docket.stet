// The jobs that the shop has accepted.
import ../game
import ../rules/jobs { StagedJob, docket_size }
import ./job_card { JobCard }

pub view Docket() {
  live docket = game.shop.jobs.docket()
  live held = game.shop.diary.running.size

  // With a tabindex, this catches the keyboard's focus when "Hand back" leaves with its ticket.
  <section id="docket" tabindex="-1" aria-label="Your docket">
    <div class="heading">
      <h2>"Your docket"</h2>
      <p id="places" class="muted">"{game.shop.places_used()} of {docket_size}"</p>
      if @held > 0 { <p id="held" class="muted">"({@held} for the diary)"</p> }
    </div>
    <ul class="bare ticket-stack">
      for staged in @docket key staged.job.id { <DocketCard staged={staged}/> }
      if @docket.is_empty() {
        <li class="placeholder">
          "Jobs that you accept wait here until you print them, or until they're overdue."
        </li>
      }
    </ul>
  </section>
}

view DocketCard(staged: StagedJob) {
  <JobCard job={staged.job} is_on_docket class.on-sheet={staged.stage == :on_sheet}>
    <SheetButton staged={staged}/>
  </JobCard>
}

view SheetButton(staged: StagedJob) {
  live is_on = staged.stage == :on_sheet
  live fits = @is_on or staged.job.format.cells() <= game.shop.jobs.free_cells()
  live words = if @is_on { "Take off" } else if @fits { "Put on sheet" } else { "No room" }

  <button
    class="small"
    class.ghost={@is_on}
    aria-label="{@words}: {staged.job.client.label}"
    disabled={not @fits}
    on.click={
      if @is_on { game.take_off_sheet(staged.job.id) } else { game.put_on_sheet(staged.job.id) }
    }
  >
    {@words}
  </button>
}
