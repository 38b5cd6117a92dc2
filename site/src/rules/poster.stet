// How a job comes out with a run's inks, and what its client makes of that.
import json { Json }
import ./color { Color, Gap, gap_between }
import ./ink { Ink }
import ./job { Dollars, Job, last_reprint }
import ./overprint { Overprint, closest, is_drawn_from, overprints, spot_color, stacked }

// A color that was asked for, and the overprint that stands in for it.
pub data Match is Json { wanted: Color, printed: Overprint }

pub fn Match.gap(self) -> Gap { gap_between(@wanted, @printed.color) }

pub type Poster {
  pub readonly job: Job,
  pub readonly inks: List<Ink>,
  pub readonly matches: List<Match>,
}
  claim @matches.size == @job.colors.size
  claim every at, pair in @matches { pair.wanted == @job.colors[at] }

pub Poster is Json

pub fn Poster.new(job: Job, inks: [Ink]) -> Poster {
  claim result.job == job and result.inks == inks

  // Each color is really made by inks of this run, in the order of its passes.
  claim every pair in result.matches { pair.printed.color == stacked(pair.printed.inks) }
  claim every pair in result.matches { is_drawn_from(pair.printed.inks, inks) }

  // No other choice of which inks to print there would have come closer.
  claim every pair in result.matches {
    every prints: List<Bool> {
      pair.gap() <= gap_between(pair.wanted, spot_color(inks, prints))
    }
  }

  // This says the same of the list of overprints, for the proof of `first_run_matches`.
  claim every pair in result.matches {
    overprints(inks).has(pair.printed)
      and every made in overprints(inks) { pair.gap() <= gap_between(pair.wanted, made.color) }
  }

  choices = overprints(inks)
  matches = job.colors.map(wanted => Match { wanted, printed: closest(choices, wanted) })

  // Without this step, the search for the type's claims is slow and sometimes fails.
  prove matches.size == job.colors.size
  Poster { job, inks, matches }
}

// Whether its inks could be picked for a run.
pub spec fn Poster.is_from_a_run(self) -> Bool {
  opaque
  1 <= @inks.size <= 5 and @inks.all(ink => @inks.count(other => other == ink) == 1)
}

pub table Verdict | label: Str  | stars: Int {
  rejected        | "Rejected"  | -2
  satisfied       | "Satisfied" | 1
  delighted       | "Delighted" | 2
}

pub fn Poster.verdict(self) -> Verdict {
  claim (result == :rejected) == any pair in @matches { pair.gap() > @job.tolerance }
  claim (result == :delighted) == every pair in @matches { 2 * pair.gap() <= @job.tolerance }

  worst = @worst_gap()
  if worst > @job.tolerance { return :rejected }
  if 2 * worst > @job.tolerance { :satisfied } else { :delighted }
}

pub fn Poster.worst_gap(self) -> Gap { @matches.map(pair => pair.gap()).max() else 0 }

// A delighted client tips a quarter of the fee, rounded down.
pub fn Poster.payment(self) -> Dollars {
  // Nobody pays for a color that's outside their tolerance, or holds back the fee for a good one.
  claim if any pair in @matches { pair.gap() > @job.tolerance } {
    result == 0
  } else {
    @job.fee <= result <= @job.fee + @job.fee / 4
  }

  // There's a tip only if every color is within half of the tolerance, and it's short of a quarter
  // by less than a dollar.
  claim if every pair in @matches { 2 * pair.gap() <= @job.tolerance } {
    0 <= @job.fee - 4 * (result - @job.fee) < 4
  } else {
    result <= @job.fee
  }

  match @verdict() {
    :rejected => 0
    :satisfied => @job.fee
    :delighted => @job.fee + @job.fee / 4
  }
}

pub fn Poster.bonus(self) -> Dollars {
  spec is_taken = every pair in @matches { pair.gap() <= @job.tolerance }
  claim result == if @job.reprint == 3 and is_taken { 2 * @job.fee } else { 0 }

  if @job.reprint == last_reprint and @verdict() != :rejected { @job.bonus() } else { 0 }
}

pub fn Poster.breaks_its_order(self) -> Bool { @job.is_reprint() and @verdict() == :rejected }
