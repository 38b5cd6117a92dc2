// The inks that the shop owns, and those that are chosen for the next run.
import json { Json }
import ./ink { Ink, starting_inks }

// The paper won't take more ink than this.
pub const most_inks = 5

pub type Shelf {
  pub readonly owned: List<Ink> = starting_inks,
  pub readonly chosen: List<Ink> = [],
}
  claim every ink in starting_inks { @owned.has(ink) }
  // A run uses only inks that the shop owns, and none of them twice.
  claim every ink in Ink.all {
    @chosen.count(other => other == ink) <= (if @owned.has(ink) { 1 } else { 0 })
  }
  claim @chosen.size <= most_inks

pub Shelf is Json

pub proof fn no_ink_is_chosen_twice(shelf: Shelf) { claim shelf.chosen.all_distinct(ink => ink) }

pub fn Shelf.new() -> Shelf { Shelf {} }

// What all of the cans would sell for.
pub spec fn Shelf.worth(self) -> Int { @owned.sum(ink => ink.price / 2) }

pub fn Shelf.stock(edit self, ink: Ink) { @owned.push_unique(ink) }

// The ink leaves the next run too.
pub fn Shelf.give_up(edit self, ink: Ink) {
  proved require not starting_inks.has(ink)
  claim @owned == (old @owned).filter(other => other != ink)
  claim @chosen == (old @chosen).filter(other => other != ink)

  // This follows from the first claim, and is for the proof that no sale makes a shop richer.
  claim if (old @owned).has(ink) { @worth() + ink.price / 2 <= (old self).worth() }

  @owned.retain(other => other != ink)
  @chosen.retain(other => other != ink)
}

pub fn Shelf.can_toggle(self, ink: Ink) -> Bool {
  @chosen.has(ink) or (@owned.has(ink) and @chosen.size < most_inks)
}

// Makes the ink the last of the run, or takes it out if it's already in. Returns false if it can't
// be picked.
pub fn Shelf.toggle(edit self, ink: Ink) -> ignorable Bool {
  if not @can_toggle(ink) { return false }
  if @chosen.find(ink) is some(at) { @chosen.remove(at) } else { @chosen.push(ink) }
  true
}

// Returns false if the ink isn't in the run.
pub fn Shelf.reorder(edit self, ink: Ink, to: Size) -> ignorable Bool {
  from = @chosen.find(ink) else return false
  @chosen.remove(from)
  @chosen.insert(min(to, @chosen.size), ink)
  true
}

pub fn Shelf.put_away(edit self) { @chosen.clear() }
