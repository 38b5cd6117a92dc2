// The bill, and the two ways to end a day.
import widgets/dialog
import ../game
import ../rules/job { Job }
import ../rules/move { DayEnd }
import ../rules/poster { Poster }
import ../rules/run { PrintRefusal, refusal_to_print }
import ../rules/stars { stars_earned_by, stars_lost_by_missing }
import ./receipt { Receipt }
import ./wording { with_sign }

const ending_warning = "Their standing order will end, with no bonus."

pub view Checkout() {
  live refusal = refusal_to_print(game.preview, game.shop.books.cash)

  <section id="bill" class="slip" aria-label="The bill">
    if not game.preview.inks.is_empty() {
      <div>
        <Receipt run={game.preview}/>
        <StarChange end={game.previewed_end}/>
      </div>
    }
    if @refusal is some(refusal) { <p class="muted">{explain(refusal)}</p> }
    <div class="buttons">
      <button class="primary" disabled={@refusal is not none} on.click={ask_to_print()}>
        "Run the press"
      </button>
      <button class="ghost" on.click={ask_to_close()}>"Close early"</button>
    </div>
  </section>
}

view StarChange(end: DayEnd) {
  <p class="star-change">
    <span>
      "Stars "
      if not end.missed.is_empty() {
        <span id="missing" class="bad">
          "with {end.missed.size.with_noun("job", "jobs")} missed"
        </span>
      }
    </span>
    <b id="star-change" class.bad={end.star_change < 0} class.good={end.star_change > 0}>
      "{with_sign(end.star_change)} ★"
    </b>
  </p>
}

table explain(refusal: PrintRefusal) -> Str {
  :no_posters => "Put a job on the sheet first."
  :no_inks    => "Pick at least one ink."
  :no_money   => "The till and the fees together won't cover this run."
}

// A run that will please everyone goes straight ahead.
action ask_to_print() {
  skip if running

  run = copy game.preview
  end = copy game.previewed_end
  warnings = run.rejects().map(rejection_warning) + end.missed.map(lateness_warning)
  is_sure = warnings.is_empty()
    or await dialog.confirm(
      "Print it anyway?",
      detail: warnings.join(" "),
      accept: "Print anyway",
      decline: "Go back",
    )
  if is_sure { game.print(run, end) }
}

action ask_to_close() {
  skip if running

  end = DayEnd.by_closing(game.shop)
  warnings = end.missed.map(lateness_warning) + ["Clients who are still at the counter will leave."]
  if await dialog.confirm(
    "Close without printing?",
    detail: warnings.join(" "),
    accept: "Close the shop",
    decline: "Go back",
  ) {
    game.close_early(end)
  }
}

fn rejection_warning(poster: Poster) -> Text {
  warning = "{poster.job.client.label} will reject these colors, and won't pay."
  if not poster.breaks_its_order() { return warning }
  "{warning} That costs {-stars_earned_by(poster)} stars. {ending_warning}"
}

fn lateness_warning(job: Job) -> Text {
  cost = stars_lost_by_missing(job).with_noun("star", "stars")
  warning = "for {job.client.label} is due today, and missing it costs {cost}."
  if job.is_reprint() { "The reprint {warning} {ending_warning}" } else { "The job {warning}" }
}
