// The people who come to the counter.
import json { Json }
import ./color { Gap }

// A client first comes when the shop has `stars`. Their `rate` is a percentage of the usual fee.
pub table Client | label: Str          | headline: Str        | stars: Int | tolerance: Gap | rate: Int {
  hypnotist      | "The Great Mesmo"   | "YOU ARE SLEEPY"     | 0          | 90             | 100
  roller_rink    | "Orbit Rink"        | "ROLLER DISCO"       | 0          | 110            | 90
  sweet_shop     | "Lolly's Sweets"    | "SUGAR RUSH"         | 0          | 100            | 95
  launderette    | "Suds Launderette"  | "SPIN CYCLE"         | 0          | 120            | 85
  band           | "The Inner Ears"    | "LIVE AND LOUD"      | 0          | 80             | 105
  snail_club     | "The Snail Club"    | "RACE DAY"           | 0          | 100            | 95
  fair           | "Pier Funfair"      | "HELTER SKELTER"     | 10         | 90             | 110
  record_shop    | "Groove Records"    | "33⅓"                | 10         | 70             | 120
  bakery         | "Swirl Bakery"      | "CINNAMON BUNS"      | 10         | 80             | 115
  optician       | "Dr. Iris Squint"   | "EYE TESTS"          | 10         | 60             | 125
  cinema         | "The Roxy Cinema"   | "VERTIGO"            | 28         | 60             | 130
  planetarium    | "City Planetarium"  | "ANDROMEDA"          | 28         | 70             | 125
  ballet         | "Ballet Pirouette"  | "THIRTY-TWO TURNS"   | 28         | 50             | 140
  couturier      | "Maison Tourbillon" | "SPRING SHOW"        | 55         | 45             | 160
  gallery        | "Galerie Moiré"     | "OP ART NOW"         | 55         | 40             | 170
  opera          | "The Royal Opera"   | "MAELSTROM"          | 55         | 50             | 150
  museum         | "Museum of Seeing"  | "THE RESPONSIVE EYE" | 90         | 35             | 100
}

pub Client is Json
