import ./ink { Ink }

test "the ranks have the names, stars and inks that README.md gives" {
  rows = Rank.all.map(rank => "{rank.label} {rank.stars} {Ink.all[rank.inks_in_demand - 1].label}")
  expect rows == [
    "Cellar press 0 Orange",
    "Back-street shop 10 Emerald",
    "High-street studio 28 Peach",
    "Gallery printer 55 Gold",
    "Master printer 90 Gold",
  ]
}
