// A shop's standing, which follows from its stars.

// `inks_in_demand` is how far down the list of inks the clients' tastes reach.
pub table Rank | label: Str           | stars: Int | inks_in_demand: Size {
  cellar       | "Cellar press"       | 0          | 5
  back_street  | "Back-street shop"   | 10         | 7
  high_street  | "High-street studio" | 28         | 9
  gallery      | "Gallery printer"    | 55         | 12
  master       | "Master printer"     | 90         | 12
}

pub fn Rank.with_stars(stars: Int) -> Rank {
  claim (result == :cellar) == (stars < 10)
  claim (result == :back_street) == (10 <= stars < 28)
  claim (result == :high_street) == (28 <= stars < 55)
  claim (result == :gallery) == (55 <= stars < 90)
  claim (result == :master) == (90 <= stars)

  Rank.all.last_where(rank => rank.stars <= stars) else :cellar
}

pub fn Rank.next(self) -> Rank? { Rank.all.get(Int(self) + 1) }

expect Rank.with_stars(9) == :cellar and Rank.with_stars(10) == :back_street
expect Rank.master.next() is none
