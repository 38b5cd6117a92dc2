// Each day has ten ids of its own, so a new job never takes the id of an earlier one. On day 7:
//
//     70 to 73   the offers, in the order that they're made
//     74 and 75  the reprints that are due
//     79         the mural, if it's offered in place of 73
//
// Saves and the names of saved PNGs have these ids, so the scheme can't change.

const ids_per_day = 10
const first_reprint = 4

pub spec fn first_id(day: Int) -> Int { 10 * day }

// Whether it's the id of one of the day's offers, which may be the mural.
pub spec fn is_offer_id(id: Int, day: Int) -> Bool { id - first_id(day) is 0..=3 | 9 }

pub fn offer_id(day: Int, at: Int) -> Int {
  claim result == first_id(day) + at

  day * ids_per_day + at
}

pub fn reprint_id(day: Int, at: Int) -> Int {
  claim result == first_id(day) + 4 + at

  day * ids_per_day + first_reprint + at
}

pub fn mural_id(day: Int) -> Int { day * ids_per_day + (ids_per_day - 1) }
