// The verdicts on the sheet, kept above the inks on a phone, where the docket is a screen away.
import ../game
import ../rules/color { in_points }
import ./matches { Stamp }
import ./wording { dollars }

pub view Verdicts() {
  if not game.preview.posters.is_empty() {
    <ul id="verdicts" class="bare slip" aria-label="Verdicts on the sheet">
      for poster in game.preview.posters key poster.job.id {
        <li>
          <span class="client">
            <b>{poster.job.client.label}</b>
            if poster.job.is_reprint() { " reprint" } else { " {dollars(poster.job.fee)}" }
          </span>
          if poster.inks.is_empty() {
            <span class="muted">"no inks yet"</span>
          } else {
            <span class="muted">
              "{in_points(poster.worst_gap())} of {in_points(poster.job.tolerance)}"
            </span>
            <Stamp verdict={poster.verdict()}/>
          }
        </li>
      }
    </ul>
  }
}
