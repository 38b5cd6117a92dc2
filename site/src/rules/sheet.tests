test "the largest poster goes first, and the others fill in beside it" {
  expect arrange([:flyer, :banner, :broadsheet, :flyer]) == [
    Place { column: 2, row: 1 },
    Place { column: 2, row: 0 },
    Place { column: 0, row: 0 },
    Place { column: 3, row: 1 },
  ]
}

// Every list of formats that adds up to no more than `room`.
fn loads(room: Int) -> List<List<Format>> {
  var found: List<List<Format>> = [[]]
  for first in Format.all {
    if first.cells() > room { continue }
    for rest in loads(room - first.cells()) { found.push([first] + rest) }
  }

  found
}

test "on every possible sheet, no poster overlaps another or hangs over the edge" {
  for formats in loads(cells) {
    var used = Set<(Int, Int)>()
    for at, place in arrange(formats) {
      for column in place.column..place.column + formats[at].columns {
        for row in place.row..place.row + formats[at].rows {
          expect 0 <= column < columns and 0 <= row < rows and not used.has((column, row))
          used.add((column, row))
        }
      }
    }
  }
}
