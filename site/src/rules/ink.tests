test "yellow and blue make green, and a lighter one with yellow on top" {
  expect Ink.blue.over(Ink.yellow.color) == rgb(20, 136, 51)
  expect Ink.yellow.over(Ink.blue.color) == rgb(58, 148, 18)
}

expect names([:yellow, :blue]) == "Yellow + Blue"

test "the inks have the colors and prices that README.md gives" {
  rows = Ink.all.map(ink => {
    "{ink.label} rgb({ink.color.red} {ink.color.green} {ink.color.blue}) ${ink.price}"
  })

  expect rows == [
    "Yellow rgb(255 226 20) $0",
    "Pink rgb(255 84 168) $0",
    "Blue rgb(20 150 224) $0",
    "Aqua rgb(120 228 226) $90",
    "Orange rgb(255 140 36) $120",
    "Violet rgb(150 96 232) $160",
    "Emerald rgb(0 186 130) $190",
    "Midnight rgb(34 36 92) $230",
    "Peach rgb(255 190 164) $260",
    "Scarlet rgb(232 28 56) $300",
    "Lilac rgb(204 176 255) $340",
    "Gold rgb(196 156 62) $400",
  ]
}
