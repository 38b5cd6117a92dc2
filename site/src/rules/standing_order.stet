// A client's order for three reprints of a poster that delighted them.
import json { Json }
import ./client { Client }
import ./job { Job }
import ./poster { Poster }

// It can be signed only on the day that it's proposed.
pub data StandingOrder is Json { first: Poster, proposed_on: Int }

pub fn StandingOrder.client(self) -> Client { @first.job.client }

pub fn StandingOrder.days(self) -> List<Int> { [@proposed_on + 2, @proposed_on + 4, @last_day()] }

pub fn StandingOrder.last_day(self) -> Int { @proposed_on + 6 }

// What each reprint asks for. This keeps the first poster's id, which no job in the shop has.
pub fn StandingOrder.terms(self) -> Job {
  Job {
    ..@first.job,
    colors: @first.matches.map(pair => pair.printed.color),
    tolerance: @first.job.tolerance / 2,
    offered_on: @proposed_on,
    due_on: @last_day(),
  }
}
