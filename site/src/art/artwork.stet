// Separates a picture into plates, each of which is one color printed on some of its areas.
import ../rules/color { Color, rgb }
import ../rules/ink { Ink }
import ../rules/overprint { is_made_by_its_inks, spot_color }
import ../rules/job { Design, Format, Job, Palette }
import ../rules/poster { Poster }
import ./pattern { Point }

// `slip` is how far out of register the plate lands, as a share of a cell's width.
pub data Plate { color: Color, areas: List<Int>, slip: Point = Point { x: 0.0, y: 0.0 } }

pub data Artwork { job: Job, plates: List<Plate> }

// A spiral alone, with no lettering, in the circle that covers a poster of its format.
pub data Disc { format: Format, design: Design, areas: Size, plates: List<Plate> }

// The client's own picture, with a perfect ink for each color.
pub fn as_ordered(job: Job) -> Artwork { Artwork { job, plates: perfect_plates(job.colors) } }

// A plate for each ink of the run, in order. The painter really does print one over another.
pub fn as_printed(poster: Poster) -> Artwork {
  claim result.job == poster.job and result.plates.size == poster.inks.size
  claim every at, plate in result.plates { plate.color == poster.inks[at].color }

  // An ink lands on just the areas whose overprint has it.
  claim every at, plate in result.plates {
    every area, pair in poster.matches {
      plate.areas.has(area) == pair.printed.inks.has(poster.inks[at])
    }
  }

  plates = List.filled_by(poster.inks.size, at => Plate {
    color: poster.inks[at].color,
    areas: List
      .filled_by(poster.matches.size, area => area)
      .filter(area => poster.matches[area].printed.inks.has(poster.inks[at])),
    slip: Point { x: 0.0028 * (2.4 * F64(at)).cos(), y: 0.0028 * (2.4 * F64(at)).sin() },
  })

  Artwork { job: poster.job, plates }
}

// A pale sketch, which holds a job's place on the sheet until there are inks.
pub fn as_sketched(job: Job) -> Artwork {
  Artwork { job, plates: [Plate { color: rgb(218, 222, 232), areas: [darkest_area(job)] }] }
}

// A spiral that shows off some colors. Its plates are in register, so any format would do.
pub fn specimen(design: Design, colors: Palette) -> Disc {
  Disc { format: :banner, design, areas: colors.size, plates: perfect_plates(colors) }
}

fn perfect_plates(colors: Palette) -> List<Plate> {
  List.filled_by(colors.size, area => Plate { color: colors[area], areas: [area] })
}

pub fn Artwork.disc(self) -> Disc {
  Disc { format: @job.format, design: @job.design, areas: @job.colors.size, plates: @plates }
}

pub fn Artwork.after_inks(self, count: Size) -> Artwork {
  Artwork { job: @job, plates: @plates.first_items(count).list() }
}

// The lettering is in this area's color.
pub fn darkest_area(job: Job) -> Int {
  job.colors.find_min_by(color => color.oklab().lightness) else panic("a job has colors")
}

// Laying a poster's plates one over another gives each area the very color that was judged.
pub proof fn plates_make_the_judged_colors(job: Job, inks: [Ink]) {
  require inks.all_distinct(ink => ink)

  spec poster = Poster(job, inks)
  spec plates = as_printed(poster).plates
  claim every area, pair in poster.matches {
    spot_color(inks, plates.map(plate => plate.areas.has(area))) == pair.printed.color
  } by {
    is_made_by_its_inks(pair.printed.inks, inks, plates.map(plate => plate.areas.has(area)))
  }
}
