test "black and white are 100 points apart" {
  expect gap_between(rgb(0, 0, 0), rgb(255, 255, 255)) == 1000
}

// In the published tables, red is (0.628, 0.225, 0.126), green is (0.866, -0.234, 0.179) and blue
// is (0.452, -0.032, -0.312).
test "the primaries are as far apart as the published Oklab values say" {
  expect gap_between(rgb(255, 0, 0), rgb(0, 0, 255)) == 537
  expect gap_between(rgb(255, 0, 0), rgb(0, 255, 0)) == 520
}

test "a color matches itself, and a gap is the same both ways" (one: Color, other: Color) {
  expect gap_between(one, one) == 0
  expect gap_between(one, other) == gap_between(other, one)
}

expect in_points(43) == "4.3"
expect in_points(120) == "12.0"
