// The posters that the shop has printed.
import ../art/artwork
import ../art/picture { Picture }
import ../game
import ../rules/job { Job }
import ../rules/poster { Poster }
import ../rules/shop { wall_size }
import ./matches { Stamp }
import ./viewer { Viewer }

pub view Wall() {
  var opened: Poster? = none

  <div class="heading">
    <h2>"The wall"</h2>
    <p class="muted">
      "Your last {wall_size} posters hang here, just as they came out. Pick one to set it spinning."
    </p>
  </div>
  if game.shop.wall.is_empty() {
    <p class="placeholder">"The wall is bare. Run the press, and your first posters will go up."</p>
  } else {
    <ul class="bare wall">
      for poster in game.shop.wall.reversed() key poster.job.id {
        <li class="format-{poster.job.format.name}">
          <button class="plain" aria-label={label_of(poster.job)} on.click={@opened = poster}>
            <Picture
              scene={:poster(artwork.as_printed(poster))}
              pixels={300 * poster.job.format.columns}
              aria-hidden="true"
            />
            if poster.verdict() == :rejected { <Stamp class="returned" verdict={:rejected}/> }
          </button>
        </li>
      }
    </ul>
  }
  if @opened is some(poster) { <Viewer poster={poster} on.close={@opened = none}/> }
}

// A standing order's reprints were all ordered on one day, so that wouldn't tell them apart.
fn label_of(job: Job) -> Text {
  if job.is_reprint() { return "{job.client.label}, reprinted on day {job.due_on}" }
  "{job.client.label}, ordered on day {job.offered_on}"
}
