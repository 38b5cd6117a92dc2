// The canvases that show artwork.
import browser
import ./artwork { Artwork, Disc }
import ./painter { Extent }

pub type Scene = disc(Disc) | poster(Artwork) | sheet(List<Artwork>)

fn Scene.extent(self) -> Extent {
  match self {
    :disc(disc) => {
      across = 2.0 * painter.window_of(disc.format).reach()
      Extent { width: across, height: across }
    }
    :poster(artwork) => painter.poster_extent(artwork.job.format)
    :sheet(_) => painter.sheet_extent
  }
}

// Sizes the canvas to be `pixels` wide, which also wipes it, and paints the scene.
pub fn paint(canvas: HTMLCanvasElement, scene: Scene, pixels: Int) {
  extent = scene.extent()
  scale = F64(pixels) / extent.width
  canvas.width = pixels
  canvas.height = (extent.height * scale).floor()
  pen = canvas.get_context("2d") else return
  pen.scale(scale, scale)
  painter.paint_paper(pen, extent)
  match scene {
    :disc(disc) => painter.paint_disc(pen, disc)
    :poster(artwork) => painter.paint_poster(pen, artwork)
    :sheet(artworks) => painter.paint_sheet(pen, artworks)
  }
}

pub view Picture(scene: Scene, pixels: Int, ...canvas) {
  var surface: HTMLCanvasElement? = none

  fn repaint() {
    if @surface is some(surface) { paint(surface, scene, pixels) }
  }

  task follow_scene {
    restart on scene, @surface

    repaint()
  }

  // A browser that has reset its graphics hands the canvas back blank. If they fail again just
  // then, it drops the painting without a word, so that's done once more when they've had time to
  // recover.
  action recover() {
    restart if running

    repaint()
    await sleep(1s)
    repaint()
  }

  fn attach(canvas: HTMLCanvasElement) {
    @surface = canvas
    canvas.on_contextrestored(_ => recover())
  }

  <canvas on.mount={attach(element)} ...></canvas>
}
