// The canvases that show artwork.
import browser
import ./artwork { Artwork }
import ./painter { Extent }

pub type Scene = disc(Artwork) | poster(Artwork) | sheet(List<Artwork>)

fn Scene.extent(self) -> Extent {
  match self {
    :disc(artwork) => {
      across = 2.0 * painter.window_of(artwork.job.format).reach()
      Extent { width: across, height: across }
    }
    :poster(artwork) => painter.poster_extent(artwork.job.format)
    :sheet(_) => painter.sheet_extent
  }
}

// Sizes the canvas to be `pixels` wide, which also wipes it, and paints the scene.
pub fn paint(canvas: HTMLCanvasElement, scene: Scene, pixels: Int) {
  extent = scene.extent()
  scale = F64(pixels) / extent.width
  canvas.width = pixels
  canvas.height = (extent.height * scale).floor()
  pen = canvas.get_context("2d") else return
  pen.scale(scale, scale)
  painter.paint_paper(pen, extent)
  match scene {
    :disc(artwork) => painter.paint_disc(pen, artwork)
    :poster(artwork) => painter.paint_poster(pen, artwork)
    :sheet(artworks) => painter.paint_sheet(pen, artworks)
  }
}

pub view Picture(scene: Scene, pixels: Int, ...canvas) {
  var surface: HTMLCanvasElement? = none

  task repaint {
    restart on scene, @surface

    if @surface is some(surface) { paint(surface, scene, pixels) }
  }

  <canvas on.mount={@surface = element} ...></canvas>
}
