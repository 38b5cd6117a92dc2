test "black and white are 100 points apart" {
  expect gap_between(rgb(0, 0, 0), rgb(255, 255, 255)) == 1000
}

// In the published tables, red is (0.628, 0.225, 0.126), green is (0.866, -0.234, 0.179) and blue
// is (0.452, -0.032, -0.312).
test "the primaries are as far apart as the published Oklab values say" {
  expect gap_between(rgb(255, 0, 0), rgb(0, 0, 255)) == 537
  expect gap_between(rgb(255, 0, 0), rgb(0, 255, 0)) == 520
}

// These were worked out separately, by way of XYZ. The primaries never reach the middle of sRGB's
// curve or its straight part near black, and the last two round in opposite directions.
test gap_between {
  rgb(0, 0, 0), rgb(5, 5, 5)             => 115
  rgb(0, 0, 0), rgb(24, 24, 24)          => 209
  rgb(128, 128, 128), rgb(255, 255, 255) => 400
  rgb(20, 150, 224), rgb(150, 96, 232)   => 173
  rgb(34, 36, 92), rgb(30, 34, 88)       => 11
  rgb(196, 156, 62), rgb(200, 160, 66)   => 13
}

test "a color matches itself, and a gap is the same both ways" (one: Color, other: Color) {
  expect gap_between(one, one) == 0
  expect gap_between(one, other) == gap_between(other, one)
}

expect "{rgb(255, 84, 10).css()}" == "#ff540a"
expect in_points(43) == "4.3"
expect in_points(120) == "12.0"
