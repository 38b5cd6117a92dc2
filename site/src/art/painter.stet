// Prints artwork on a canvas, one plate at a time.
import browser
import ../rules/color { Color }
import ../rules/ink { cover_percent }
import ../rules/job { Design, Format, Job }
import ../rules/sheet
import ./artwork { Artwork, Disc, Plate, darkest_area }
import ./pattern { tiles }

// Lengths are in cell widths, and the pen is scaled to suit the canvas.
const cell_height = 1.3
const border = 0.06
const sheet_margin = 0.09

pub data Extent { width: F64, height: F64 }
pub data Frame { x: F64, y: F64, width: F64, height: F64 }

pub const sheet_extent = Extent {
  width: F64(sheet.columns) + 2.0 * sheet_margin,
  height: F64(sheet.rows) * cell_height + 2.0 * sheet_margin,
}

pub fn poster_extent(format: Format) -> Extent {
  Extent { width: F64(format.columns), height: F64(format.rows) * cell_height }
}

// The part of a poster that the spiral fills, above the lettering.
pub fn window_of(format: Format) -> Frame {
  whole = poster_extent(format)
  Frame {
    x: border,
    y: border,
    width: whole.width - 2.0 * border,
    height: whole.height - border - 0.24 * lettering_scale(format),
  }
}

// The radius of the circle that just covers a frame.
pub fn Frame.reach(self) -> F64 { @width.hypot(@height) / 2.0 }

fn lettering_scale(format: Format) -> F64 {
  if format.rows == 1 { 1.0 } else { 1.55 }
}

pub fn paint_paper(pen: CanvasRenderingContext2D, extent: Extent) {
  pen.fill_style = "white"
  pen.fill_rect(0, 0, extent.width, extent.height)
}

pub fn paint_poster(pen: CanvasRenderingContext2D, artwork: Artwork) {
  frame = window_of(artwork.job.format)
  shapes = area_shapes(artwork.job.design, artwork.job.colors.size)
  for plate in artwork.plates {
    pen.save()
    pen.translate(plate.slip.x, plate.slip.y)
    if plate.areas.has(darkest_area(artwork.job)) { paint_lettering(pen, artwork.job, plate.color) }
    paint_plate(pen, frame, shapes, plate)
    pen.restore()
  }
}

// The spiral alone, in the circle around a poster's window, so that it can be spun behind one.
pub fn paint_disc(pen: CanvasRenderingContext2D, disc: Disc) {
  reach = window_of(disc.format).reach()
  shapes = area_shapes(disc.design, disc.areas)
  for plate in disc.plates {
    pen.save()
    pen.translate(reach + plate.slip.x, reach + plate.slip.y)
    pen.scale(reach, reach)
    shape = joined(shapes, plate.areas)
    lay_ink(pen, plate.color, () => pen.fill(shape))
    pen.restore()
  }
}

fn paint_plate(pen: CanvasRenderingContext2D, frame: Frame, shapes: [Path2D], plate: Plate) {
  pen.begin_path()
  pen.rect(frame.x, frame.y, frame.width, frame.height)
  pen.clip()
  pen.translate(frame.x + frame.width / 2.0, frame.y + frame.height / 2.0)
  pen.scale(frame.reach(), frame.reach())
  shape = joined(shapes, plate.areas)
  lay_ink(pen, plate.color, () => pen.fill(shape))
}

// Does to the canvas what `Ink.over` does to a color. It veils what's there, and then filters it.
fn lay_ink(pen: CanvasRenderingContext2D, color: Color, fill: fn()) {
  pen.global_composite_operation = :source_over
  pen.fill_style = "rgb(255 255 255 / {cover_percent}%)"
  fill()
  pen.global_composite_operation = :multiply
  pen.fill_style = "{color.css()}"
  fill()
}

fn paint_lettering(pen: CanvasRenderingContext2D, job: Job, color: Color) {
  frame = window_of(job.format)

  // Browsers round very small fonts, so the type is set large and scaled down.
  scale = lettering_scale(job.format) / 1000.0
  pen.save()
  pen.translate(frame.x, frame.y + frame.height)
  pen.scale(scale, scale)
  lay_ink(pen, color, () => {
    pen.font = "900 104px Futura, 'Arial Black', sans-serif"
    pen.fill_text(job.client.headline, 0, 118, frame.width / scale)
    pen.font = "700 56px Futura, Arial, sans-serif"
    pen.fill_text(job.client.label, 2, 188, frame.width / scale)
  })

  pen.restore()
}

// A path for each area.
fn area_shapes(design: Design, areas: Size) -> List<Path2D> {
  shapes = List.filled_by(areas, _ => Path2D())
  for tile in tiles(design, areas) {
    shape = shapes[tile.area]
    shape.move_to(tile.outline[0].x, tile.outline[0].y)
    for point in tile.outline { shape.line_to(point.x, point.y) }
    shape.line_to(tile.outline[0].x, tile.outline[0].y)
  }

  shapes
}

fn joined(shapes: [Path2D], areas: [Int]) -> Path2D {
  whole = Path2D()
  for area in areas { whole.add_path(shapes[area]) }
  whole
}

pub fn paint_sheet(pen: CanvasRenderingContext2D, artworks: [Artwork]) {
  pen.translate(sheet_margin, sheet_margin)
  paint_guides(pen)
  for at, place in sheet.arrange(artworks.map(artwork => artwork.job.format)) {
    pen.save()
    pen.translate(F64(place.column), F64(place.row) * cell_height)
    hide_guides(pen, poster_extent(artworks[at].job.format))
    paint_poster(pen, artworks[at])
    pen.restore()
  }
}

// Dashed lines show the cells, and run into the margin as crop marks.
fn paint_guides(pen: CanvasRenderingContext2D) {
  overhang = sheet_margin * 0.7
  pen.stroke_style = "#b9bdcc"
  pen.line_width = 0.005
  pen.set_line_dash([0.03, 0.02])
  pen.begin_path()
  for column in 0..=sheet.columns {
    pen.move_to(F64(column), -overhang)
    pen.line_to(F64(column), F64(sheet.rows) * cell_height + overhang)
  }

  for row in 0..=sheet.rows {
    pen.move_to(-overhang, F64(row) * cell_height)
    pen.line_to(F64(sheet.columns) + overhang, F64(row) * cell_height)
  }

  pen.stroke()
}

// Clears the lines that would cross a poster, and leaves those around it.
fn hide_guides(pen: CanvasRenderingContext2D, poster: Extent) {
  pen.fill_style = "white"
  pen.fill_rect(0.01, 0.01, poster.width - 0.02, poster.height - 0.02)
}
