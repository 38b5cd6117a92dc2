import ./color { rgb }

test "two inks make four colors, counting the paper" {
  expect overprints([:yellow, :blue]) == [
    Overprint { inks: [], color: paper },
    Overprint { inks: [:yellow], color: Ink.yellow.color },
    Overprint { inks: [:blue], color: Ink.blue.color },
    Overprint { inks: [:yellow, :blue], color: rgb(20, 136, 51) },
  ]
}

test "a green is printed as blue over yellow, or with whatever is nearest if there's no yellow" {
  green = rgb(30, 140, 60)
  expect closest(overprints([:yellow, :pink, :blue]), green).inks == [:yellow, :blue]
  expect closest(overprints([:pink, :blue]), green).inks == [:blue]
  expect closest(overprints([]), green).color == paper
}
