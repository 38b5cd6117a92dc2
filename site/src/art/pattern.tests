// Whether a ray to the right of the point crosses the outline an odd number of times.
fn encloses(outline: [Point], point: Point) -> Bool {
  var is_inside = false
  for at, from in outline {
    to = outline[(at + 1) % outline.size]
    if (from.y > point.y) == (to.y > point.y) { continue }
    if point.x < from.x + (point.y - from.y) / (to.y - from.y) * (to.x - from.x) {
      is_inside = not is_inside
    }
  }

  is_inside
}

test "every pattern covers its circle once, and shows every color" {
  set_time_limit(2m)
  areas = each(2, 3, 4, 6)
  found = tiles(Design { pattern: Pattern.all[each(0..8)], variation: each(0, 7, 14) }, areas)
  var seen = Set<Int>()
  for step in 1..=60 {
    (radius, angle) = (F64(step) / 60.5, F64(step) * 2.4)
    point = Point { x: radius * angle.cos(), y: radius * angle.sin() }
    covering = found.filter(tile => encloses(tile.outline, point))
    expect covering.size == 1
    seen.add(covering[0].area)
  }

  expect seen.size == areas
}
