// The sheet as it would come off the press, and the colors that its inks can make.
import ../art/artwork { Artwork }
import ../art/picture { Picture }
import ../game
import ../rules/overprint { overprints }
import ../rules/poster { Poster }
import ../rules/sheet
import ./notice { Notice }
import ./swatches { Swatch }
import ./wording { describe }

pub view PressBed() {
  live posters = game.preview.posters

  <section aria-label="The sheet">
    <div class="heading">
      <h2>"The sheet"</h2>
      <p id="cells" class="muted">
        "{sheet.cells - game.shop.jobs.free_cells()} of {sheet.cells} cells used"
      </p>
    </div>
    <div class="bed">
      <div class="sheet">
        <Picture
          id="sheet"
          scene={:sheet(@posters.map(preview_of))}
          pixels={1400}
          role="img"
          aria-label="A preview of the sheet, with {@posters.size.with_noun("poster", "posters")}"
        />
        if @posters.is_empty() { <Notice/> }
      </div>
      <Overprints/>
    </div>
  </section>
}

fn preview_of(poster: Poster) -> Artwork {
  if poster.inks.is_empty() { artwork.as_sketched(poster.job) } else { artwork.as_printed(poster) }
}

view Overprints() {
  live choices = overprints(game.preview.inks)

  <div class="overprints">
    <p id="range">
      if @choices.size == 1 {
        "With no inks, there's only the paper"
      } else {
        "This run makes {@choices.size} colors"
      }
    </p>
    <ul class="bare">
      for at, choice in @choices key at {
        <li>
          <Swatch
            class="chip"
            color={choice.color}
            role="img"
            aria-label={describe(choice)}
            data-tip={describe(choice)}
          />
        </li>
      }
    </ul>
  </div>
}
