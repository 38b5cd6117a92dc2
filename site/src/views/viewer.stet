// One poster, large and spinning, beside what its client asked for.
import browser
import widgets/dialog
import ../art/artwork { Artwork }
import ../art/painter
import ../art/picture { Picture }
import ../rules/color { in_points }
import ../rules/ink
import ../rules/poster { Poster }
import ./matches { Matches, Stamp }
import ./remarks { remark }
import ./scrolling { scroll_back_to_top }

const saved_width = 2400

pub view Viewer(poster: Poster, on.close) {
  var shows_as_ordered = false
  var is_spinning = not Window.matches_media("(prefers-reduced-motion: reduce)")
  live shown = if @shows_as_ordered {
    artwork.as_ordered(poster.job)
  } else {
    artwork.as_printed(poster)
  }

  task show_poster { await scroll_back_to_top("viewer") }

  <dialog.Dialog
    id="viewer"
    class="viewer"
    aria-label="Poster for {poster.job.client.label}"
    on.close={on.close()}
  >
    <div class="layout">
      <div class="mount"><Spinner artwork={@shown} is_spinning={@is_spinning}/></div>
      <div class="notes">
        <h2>{poster.job.client.label}</h2>
        <p>"“{remark(poster)}” " <Stamp verdict={poster.verdict()}/></p>
        <p class="muted">
          "The run was {ink.names(poster.inks)}, and each color had to be within {in_points(poster.job.tolerance)}."
        </p>
        <div><Matches poster={poster}/></div>
        <div class="segmented" role="group" aria-label="Version">
          <button aria-pressed={not @shows_as_ordered} on.click={@shows_as_ordered = false}>
            "As printed"
          </button>
          <button aria-pressed={@shows_as_ordered} on.click={@shows_as_ordered = true}>
            "As ordered"
          </button>
        </div>
        <label><input type="checkbox" role="switch" checked={edit @is_spinning}/>"Spin"</label>
        <footer>
          <button on.click={await save(poster)}>"Save the print"</button>
          <button class="primary" autofocus on.click={on.close()}>"Close"</button>
        </footer>
      </div>
    </div>
  </dialog.Dialog>
}

// The spiral has a canvas of its own over the poster's, so that the browser can turn it without
// anything being painted again.
view Spinner(artwork: Artwork, is_spinning: Bool) {
  live whole = painter.poster_extent(artwork.job.format)
  live frame = painter.window_of(artwork.job.format)

  <div class="spinner-frame" style.width="min(100%, {78.0 * @whole.width / @whole.height}vh)">
    <Picture id="poster" scene={:poster(artwork)} pixels={1400} role="img" aria-label="The poster"/>
    <div
      class="window"
      style.left="{100.0 * @frame.x / @whole.width}%"
      style.top="{100.0 * @frame.y / @whole.height}%"
      style.width="{100.0 * @frame.width / @whole.width}%"
      style.height="{100.0 * @frame.height / @whole.height}%"
    >
      <div
        class="disc"
        class.turning={is_spinning}
        style.width="{200.0 * @frame.reach() / @frame.width}%"
      >
        <Picture id="disc" scene={:disc(artwork.disc())} pixels={1600} aria-hidden="true"/>
      </div>
    </div>
  </div>
}

fn save(poster: Poster) {
  // The file shows the real print, even while the screen shows the poster as ordered.
  claim before picture.paint(_, scene, _) { identical(scene, :poster(artwork.as_printed(poster))) }

  canvas = document.create_element("canvas")
  picture.paint(canvas, :poster(artwork.as_printed(poster)), saved_width)
  blob = await canvas.blob("image/png") else return
  bytes = (await blob.array_buffer()).list()
  Files.download(
    Files.from_bytes("{poster.job.client.name}-{poster.job.id}.png", "image/png", bytes)
  )
}
