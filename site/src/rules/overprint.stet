// The colors that a run's inks can make, and the choice of the closest.
import json { Json }
import ./color { Color, gap_between }
import ./ink { Ink, paper }

// Some inks, from the bottom one up, and the color that they make.
pub data Overprint is Json { inks: List<Ink>, color: Color }

// The color of a spot on the sheet, where `prints` says whether each ink lands on it.
pub spec fn spot_color(inks: [Ink], prints: [Bool]) -> Color {
  top = inks.last() else return paper
  under = spot_color(inks[..inks.size - 1], prints)
  if prints.get(inks.size - 1) == true { top.over(under) } else { under }
}

// The color that these inks make when all of them are printed, in order.
pub spec fn stacked(inks: [Ink]) -> Color {
  top = inks.last() else return paper
  top.over(stacked(inks[..inks.size - 1]))
}

// Whether `some_inks` is `inks` with some left out, and the rest still in order.
pub spec fn is_drawn_from(some_inks: [Ink], inks: [Ink]) -> Bool {
  claim if result {
    every ink in some_inks { inks.has(ink) }
  }

  claim if result { some_inks.size <= inks.size }
  claim if result and inks.all_distinct(ink => ink) { some_inks.all_distinct(ink => ink) }
  claim if some_inks.is_empty() { result }

  top = inks.last() else return some_inks.is_empty()
  unders = inks[..inks.size - 1]
  is_drawn_from(some_inks, unders)
    or (some_inks.last() == top and is_drawn_from(some_inks[..some_inks.size - 1], unders))
}

// If no ink comes twice, then knowing which inks an overprint has is enough to make its color.
pub proof fn is_made_by_its_inks(some_inks: [Ink], inks: [Ink], prints: [Bool]) {
  require inks.all_distinct(ink => ink) and is_drawn_from(some_inks, inks)
  require inks.size <= prints.size
  require every at, ink in inks { prints[at] == some_inks.has(ink) }
  claim spot_color(inks, prints) == stacked(some_inks)

  top = inks.last() else return
  unders = inks[..inks.size - 1]
  if is_drawn_from(some_inks, unders) {
    is_made_by_its_inks(some_inks, unders, prints)
  } else {
    is_made_by_its_inks(some_inks[..some_inks.size - 1], unders, prints)
  }
}

// Every way to print some of these inks in this order, beginning with bare paper.
pub fn overprints(inks: [Ink]) -> List<Overprint> {
  claim not result.is_empty()
  claim every made in result { made.color == stacked(made.inks) }
  claim every made in result { is_drawn_from(made.inks, inks) }
  claim every prints: List<Bool> {
    any made in result { made.color == spot_color(inks, prints) }
  }

  top = inks.last() else return [Overprint { inks: [], color: paper }]
  unders = overprints(inks[..inks.size - 1])
  unders + unders.map(under => Overprint { inks: under.inks + [top], color: top.over(under.color) })
}

// Of two that are equally close, this takes the earlier.
pub fn closest(choices: [Overprint], wanted: Color) -> Overprint {
  require not choices.is_empty()
  claim choices.has(result)
  claim every choice in choices {
    gap_between(wanted, result.color) <= gap_between(wanted, choice.color)
  }

  choices.min_by(choice => gap_between(wanted, choice.color)) else panic("there are choices")
}
