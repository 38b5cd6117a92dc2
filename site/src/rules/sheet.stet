// Where the posters go on a sheet, which is four cells across and two down.
import ./job { Format }

pub const columns = 4
pub const rows = 2
pub const cells = columns * rows

// The cell at a poster's top left corner.
pub data Place { column: Int, row: Int }

// Returns a place for each format. The largest go first, and the cells are used in this order:
//
//     0 1 4 5
//     2 3 6 7
//
// Each format is twice the size of the one before, so whatever adds up to a sheet will fit on it.
pub fn arrange(formats: [Format]) -> List<Place> {
  require formats.sum(format => format.cells()) <= cells

  List.filled_by(formats.size, at => place_of(cells_before(formats, at)))
}

fn cells_before(formats: [Format], at: Int) -> Int {
  size = formats[at].cells()
  larger = formats.filter(other => other.cells() > size).sum(other => other.cells())
  larger + size * formats[..at].count(other => other.cells() == size)
}

fn place_of(cell: Int) -> Place { Place { column: cell / 4 * 2 + cell % 2, row: cell % 4 / 2 } }
