// Finds the runs that would satisfy a client. Twelve inks make over 100,000 runs of up to 32 colors
// each, which are too many to try one by one. So this finds the stacks of ink that come near each
// color, and then fits a run around them.
import ./color { Color, Gap, Oklab, gap_between }
import ./ink { Ink, paper }
import ./job { Job }
import ./overprint { is_drawn_from, is_made_by_its_inks, stacked }
import ./poster { Poster }

// Whether `picked` is up to `most` different ones of these inks, in any order.
pub spec fn is_picked_from(picked: [Ink], inks: [Ink], most: Int) -> Bool {
  picked.size <= most and picked.all_distinct(ink => ink) and every ink in picked { inks.has(ink) }
}

// Whether one of the run's overprints is within the tolerance of a color.
pub spec fn comes_near(run: [Ink], wanted: Color, tolerance: Gap) -> Bool {
  any stack: List<Ink> {
    is_drawn_from(stack, run) and gap_between(wanted, stacked(stack)) <= tolerance
  }
}

// Coming near every color is just what it takes to satisfy the client.
pub proof fn verdict_follows_the_stacks(job: Job, run: [Ink]) {
  require run.all_distinct(ink => ink)
  claim (Poster(job, run).verdict() != :rejected)
    == every wanted in job.colors { comes_near(run, wanted, job.tolerance) }

  poster = Poster(job, run)
  prove every pair in poster.matches {
    every stack: List<Ink> {
      if is_drawn_from(stack, run) { pair.gap() <= gap_between(pair.wanted, stacked(stack)) }
    }
  } by {
    is_made_by_its_inks(stack, run, run.map(ink => stack.has(ink)))
  }
}

// Whether this is a run of up to `most` of these inks, whose poster the client would take.
pub spec fn would_do(run: [Ink], job: Job, inks: [Ink], most: Int) -> Bool {
  not run.is_empty()
    and is_picked_from(run, inks, most)
    and every wanted in job.colors { comes_near(run, wanted, job.tolerance) }
}

// Some inks, from the bottom one up, and the color that they make.
data Stack { inks: List<Ink>, color: Color, oklab: Oklab }

fn Stack.new(inks: List<Ink>, color: Color) -> Stack { Stack { inks, color, oklab: color.oklab() } }

spec fn are_stacks_of(stacks: [Stack], inks: [Ink], most: Int) -> Bool {
  (every stack in stacks {
    stack.color == stacked(stack.inks) and identical(stack.oklab, stack.color.oklab())
  })
    and every picked: List<Ink> {
      if is_picked_from(picked, inks, most) {
        any stack in stacks { stack.inks == picked }
      }
    }
}

fn stacks_of(inks: [Ink], most: Size) -> List<Stack> {
  claim are_stacks_of(result, inks, most)

  bare = [Stack([], paper)].list()
  if most == 0 { return bare }
  unders = stacks_of(inks, most - 1)
  stacks = bare + unders.flat_map(under => stacks_over(under, inks))
  prove every picked: List<Ink> {
    if is_picked_from(picked, inks, most) {
      any stack in stacks { stack.inks == picked }
    }
  } by {
    if picked.last() is some(top) {
      prove is_picked_from(picked[..picked.size - 1], inks, most - 1)
      if unders.first_where(under => under.inks == picked[..picked.size - 1]) is some(under) {
        prove picked == under.inks + [top] and inks.has(top) and not under.inks.has(top)
        prove any stack in stacks_over(under, inks) { stack.inks == picked }
      }
    }
  }

  stacks
}

fn stacks_over(under: Stack, inks: [Ink]) -> List<Stack> {
  claim every stack in result {
    identical(stack.oklab, stack.color.oklab())
      and if under.color == stacked(under.inks) { stack.color == stacked(stack.inks) }
  }

  claim every top in inks {
    under.inks.has(top) or any stack in result { stack.inks == under.inks + [top] }
  }

  inks
    .filter(top => not under.inks.has(top))
    .map(top => Stack(copy under.inks + [top], top.over(under.color)))
}

// Every color that up to `most` of these inks make, in any order. It's slow to build, and serves
// any number of jobs.
pub type Chart { pub readonly inks: List<Ink>, pub readonly most: Size, stacks: List<Stack> }
  claim are_stacks_of(@stacks, @inks, @most)

pub fn Chart.new(inks: [Ink], most: Size) -> Chart {
  Chart { inks, most, stacks: stacks_of(inks, most) }
}

pub fn Chart.runs_for(self, job: Job) -> List<List<Ink>> {
  claim every run: List<Ink> { result.has(run) == would_do(run, job, @inks, @most) }

  needs = job.colors.map(wanted => @stacks_near(wanted, job.tolerance))
  runs_meeting(needs, @inks, @most).filter(run => not run.is_empty())
}

// The stacks that would do for one color. A run has to print one of them.
type Need = List<List<Ink>>

spec fn prints_one_of(run: [Ink], need: Need) -> Bool {
  any stack in need { is_drawn_from(stack, run) }
}

spec fn meets(run: [Ink], needs: [Need]) -> Bool {
  every need in needs { prints_one_of(run, need) }
}

fn Chart.stacks_near(self, wanted: Color, tolerance: Gap) -> Need {
  claim every run: List<Ink> {
    if is_picked_from(run, @inks, @most) {
      prints_one_of(run, result) == comes_near(run, wanted, tolerance)
    }
  }

  oklab = wanted.oklab()
  @stacks.filter(stack => oklab.gap_to(stack.oklab) <= tolerance).map(stack => stack.inks)
}

// Chooses a run from its top ink down, and tries only the inks that leave every need within reach.
fn runs_meeting(needs: [Need], inks: [Ink], most: Size) -> List<List<Ink>> {
  claim every run in result { is_picked_from(run, inks, most) and meets(run, needs) }
  claim every run: List<Ink> {
    if is_picked_from(run, inks, most) and meets(run, needs) { result.has(run) }
  }

  unmet = needs.filter(need => not need.has([]))
  var runs: List<List<Ink>> = if unmet.is_empty() { [[]] } else { [] }
  if most == 0 { return runs }
  for at, top in inks {
    invariant every run: List<Ink> {
      if is_picked_from(run, inks, most) and meets(run, needs) {
        runs.has(run) or run.last() is some(last) and not inks[..at].has(last)
      }
    }

    runs += runs_ending_in(top, unmet, inks, most)
  }

  runs
}

fn runs_ending_in(top: Ink, needs: [Need], inks: [Ink], most: Size) -> List<List<Ink>> {
  require most > 0 and inks.has(top)
  claim every run in result { is_picked_from(run, inks, most) and meets(run, needs) }
  claim every run: List<Ink> {
    if run.last() == top and is_picked_from(run, inks, most) and meets(run, needs) {
      result.has(run)
    }
  }

  if not needs.all(need => is_within_reach(top, need, most)) { return [] }

  left = needs.map(need => left_under(top, need, most))
  others = inks.filter(ink => ink != top)
  below = runs_meeting(left, others, most - 1)

  prove every run: List<Ink> {
    if run.last() == top and is_picked_from(run, inks, most) and meets(run, needs) {
      run == run[..run.size - 1] + [top] and below.has(run[..run.size - 1].list())
    }
  }

  below.map(unders => unders + [top])
}

fn is_within_reach(top: Ink, need: Need, most: Size) -> Bool {
  claim every unders: List<Ink> {
    if unders.size < most and prints_one_of(unders + [top], need) { result }
  }

  need.any(stack => part_under(top, stack).size < most)
}

// What's still needed of the inks under the top one, in a run of up to `most`.
fn left_under(top: Ink, need: Need, most: Size) -> Need {
  claim every unders: List<Ink> {
    if unders.size < most {
      prints_one_of(unders, result) == prints_one_of(unders + [top], need)
    }
  }

  need
    .filter(stack => part_under(top, stack).size < most)
    .map(stack => part_under(top, stack).list())
}

// The part of a stack that has to be printed before a run's top ink.
fn part_under(top: Ink, stack: [Ink]) -> [Ink] {
  claim every unders: List<Ink> {
    is_drawn_from(result, unders) == is_drawn_from(stack, unders + [top])
  } by {
    still_drawn_without_its_top(stack, unders)
  }

  if stack.last() == top { stack[..stack.size - 1] } else { stack }
}

proof fn still_drawn_without_its_top(stack: [Ink], inks: [Ink]) {
  claim if not stack.is_empty() and is_drawn_from(stack, inks) {
    is_drawn_from(stack[..stack.size - 1], inks)
  }

  if not inks.is_empty() { still_drawn_without_its_top(stack, inks[..inks.size - 1]) }
}
