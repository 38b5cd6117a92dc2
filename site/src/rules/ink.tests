test "yellow and blue make green, and a lighter one with yellow on top" {
  expect Ink.blue.over(Ink.yellow.color) == rgb(20, 136, 51)
  expect Ink.yellow.over(Ink.blue.color) == rgb(58, 148, 18)
}

expect names([:yellow, :blue]) == "Yellow + Blue"
