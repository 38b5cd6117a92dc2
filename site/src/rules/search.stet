// Finds the runs that would satisfy a client. Twelve inks make over 100,000 runs of up to 32 colors
// each, which are too many to try one by one. So this finds the stacks of ink that come near each
// color, and then fits a run around them.
import ./color { Color, Oklab }
import ./ink { Ink, paper }
import ./job { Job }

// Some inks, from the bottom one up, and the color that they make.
pub data Stack { inks: List<Ink>, color: Color, oklab: Oklab }

fn Stack.new(inks: List<Ink>, color: Color) -> Stack { Stack { inks, color, oklab: color.oklab() } }

// Every stack of up to `most` of these inks, in every order, and bare paper.
pub fn stacks_of(inks: [Ink], most: Size) -> List<Stack> {
  bare = [Stack([], paper)].list()
  if most == 0 { return bare }
  bare + stacks_of(inks, most - 1).flat_map(under => {
    inks
      .filter(top => not under.inks.has(top))
      .map(top => Stack(copy under.inks + [top], top.over(under.color)))
  })
}

// Every run of up to `most` of these inks that satisfies the client. `stacks` is their `stacks_of`.
pub fn runs_for(job: Job, stacks: [Stack], inks: [Ink], most: Size) -> List<List<Ink>> {
  needs = job.colors.map(color => {
    wanted = color.oklab()
    stacks.filter(stack => wanted.gap_to(stack.oklab) <= job.tolerance).map(stack => stack.inks)
  })

  runs_meeting(needs, inks, most).filter(run => not run.is_empty())
}

// The stacks that would do for one color. A run has to print one of them.
type Need = List<List<Ink>>

// Chooses a run from its top ink down, and tries only the inks that leave every need within reach.
fn runs_meeting(needs: [Need], inks: [Ink], most: Size) -> List<List<Ink>> {
  unmet = needs.filter(need => not need.has([]))
  finished: List<List<Ink>> = if unmet.is_empty() { [[]] } else { [] }
  if most == 0 { return finished }
  tops =
    inks.filter(top => unmet.all(need => need.any(stack => part_under(top, stack).size < most)))
  finished + tops.flat_map(top => {
    left = unmet.map(need => left_under(top, need, most))
    runs_meeting(left, inks.filter(ink => ink != top), most - 1).map(unders => unders + [top])
  })
}

// What's still needed of the inks under the top one, in a run of up to `most`.
fn left_under(top: Ink, need: Need, most: Size) -> Need {
  need
    .filter(stack => part_under(top, stack).size < most)
    .map(stack => part_under(top, stack).list())
}

// The part of a stack that has to be printed before a run's top ink.
fn part_under(top: Ink, stack: [Ink]) -> [Ink] {
  if stack.last() == top { stack[..stack.size - 1] } else { stack }
}
