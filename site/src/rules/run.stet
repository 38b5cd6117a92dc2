// One sheet's trip through the press. The preview and the real thing are the same value.
import ./ink { Ink }
import ./job { Job }
import ./poster { Poster }
import ./press { Bill, Layer, Press }

pub data Run { inks: List<Ink>, layers: List<Layer>, posters: List<Poster>, bill: Bill }

pub fn Run.new(jobs: [Job], inks: [Ink], press: Press) -> Run {
  // The proof that a preview fits on one sheet needs this.
  claim result.posters.sum(poster => poster.job.format.cells())
    == jobs.sum(job => job.format.cells())

  Run {
    inks,
    layers: press.layers(inks),
    posters: jobs.map(job => Poster(job, inks)),
    bill: press.bill(inks),
  }
}

pub fn Run.takings(self) -> Int { @posters.sum(poster => poster.payment()) }
pub fn Run.bonuses(self) -> Int { @posters.sum(poster => poster.bonus()) }
pub fn Run.profit(self) -> Int { @takings() + @bonuses() - @bill.total() }

pub fn Run.rejects(self) -> List<Poster> {
  @posters.filter(poster => poster.verdict() == :rejected)
}

// An ink that lands on no poster is charged for all the same.
pub fn Run.wastes(self, ink: Ink) -> Bool {
  not @posters.is_empty()
    and not @posters.any(poster => poster.matches.any(pair => pair.printed.inks.has(ink)))
}

pub type PrintRefusal = no_posters | no_inks | no_money

// The takings and bonuses help to pay the bill, so even an empty till can run a good sheet.
pub fn refusal_to_print(run: Run, cash: Int) -> PrintRefusal? {
  if run.posters.is_empty() { return :no_posters }
  if run.inks.is_empty() { return :no_inks }
  if cash + run.profit() < 0 { return :no_money }
  none
}
