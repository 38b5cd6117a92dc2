// The jobs that the shop knows of, on their way from the counter to the sheet.
import json { Json }
import ./job { Job }
import ./sheet

pub const docket_size = 6

pub type Stage = offered | accepted | on_sheet
pub Stage is Json

pub data StagedJob is Json { job: Job, stage: Stage }

fn StagedJob.cells_used(self) -> Size {
  if @stage == :on_sheet { @job.format.cells() } else { 0 }
}

pub type Jobs { pub readonly all: List<StagedJob> = [] }
  // The posters never take up more than one sheet.
  claim @all.sum(staged => staged.cells_used()) <= sheet.cells
  // No job is here twice.
  // allow(slow-guard): A shop has at most six jobs on its docket, and four offers.
  claim every later in 0..@all.size {
    every earlier in 0..later { @all[earlier].job.id != @all[later].job.id }
  }
  claim @all.count(staged => staged.stage != :offered) <= 6

pub Jobs is Json

pub fn Jobs.new() -> Jobs { Jobs {} }

pub fn Jobs.at(self, stage: Stage) -> List<Job> {
  claim result.all_distinct(job => job.id)
  claim every job in result { @has_at(job.id, stage) }
  claim if stage == :on_sheet { result.sum(job => job.format.cells()) <= 8 }

  @all.filter(staged => staged.stage == stage).map(staged => staged.job)
}

// The jobs that the shop has accepted, whether or not they're on the sheet.
pub fn Jobs.docket(self) -> List<StagedJob> { @all.filter(staged => staged.stage != :offered) }

pub fn Jobs.free_cells(self) -> Int { sheet.cells - @all.sum(staged => staged.cells_used()) }

pub spec fn Jobs.has_at(self, id: Int, stage: Stage) -> Bool {
  any staged in @all { staged.job.id == id and staged.stage == stage }
}

// Whether these are the jobs of `before`, with no change but to the stage of one job.
pub spec fn Jobs.has_moved(self, before: Jobs, id: Int, stage: Stage) -> Bool {
  @all.size == before.all.size and every at, staged in before.all {
    @all[at].job == staged.job
      and @all[at].stage == if staged.job.id == id { stage } else { staged.stage }
  }
}

pub spec fn Jobs.is_on_docket(self, job: Job) -> Bool {
  any staged in @all { staged.job == job and staged.stage != :offered }
}

// Each move returns false, and changes nothing, if the job can't make it from where it is.
pub fn Jobs.accept(edit self, id: Int) -> ignorable Bool {
  at = @find(id, :offered) else return false
  if @docket().size >= docket_size { return false }
  @all[at].stage = :accepted
  true
}

// A job can be handed back only on the day of its offer.
pub fn Jobs.hand_back(edit self, id: Int, today: Int) -> ignorable Bool {
  at = @find(id, :accepted) else @find(id, :on_sheet) else return false
  if @all[at].job.offered_on != today { return false }
  @all[at].stage = :offered
  true
}

pub fn Jobs.put_on_sheet(edit self, id: Int) -> ignorable Bool {
  at = @find(id, :accepted) else return false
  if @all[at].job.format.cells() > @free_cells() { return false }
  @all[at].stage = :on_sheet
  true
}

pub fn Jobs.take_off_sheet(edit self, id: Int) -> ignorable Bool {
  at = @find(id, :on_sheet) else return false
  @all[at].stage = :accepted
  true
}

fn Jobs.find(self, id: Int, stage: Stage) -> Int? {
  @all.find_where(staged => staged.job.id == id and staged.stage == stage)
}

// The jobs on the sheet have been printed, so they leave the shop.
pub fn Jobs.clear_sheet(edit self) {
  claim @all == (old @all).filter(staged => staged.stage != :on_sheet)

  // The rest follows from that, and is spelled out only for the shop's proofs.
  claim @all.count(staged => staged.job.client == :museum)
    <= (old @all).count(staged => staged.job.client == :museum)

  @all.retain(staged => staged.stage != :on_sheet)
}

// The jobs that will be missed unless they're printed today.
pub fn Jobs.due_by(self, today: Int) -> List<Job> {
  @docket().filter(staged => staged.job.due_on <= today).map(staged => staged.job)
}

// Drops the offers that weren't taken, and the jobs that were due.
pub fn Jobs.end_day(edit self, today: Int) {
  claim @all == (old @all).filter(staged => staged.stage != :offered and staged.job.due_on > today)

  // The rest follows from that, and is spelled out only for the shop's proofs.
  claim @all.count(staged => staged.job.client == :museum)
    <= (old @all).count(staged => staged.job.client == :museum)
  claim @all.count(staged => staged.stage != :offered and not staged.job.is_reprint())
    <= (old @all).count(staged => staged.stage != :offered and not staged.job.is_reprint())

  @all.retain(staged => staged.stage != :offered and staged.job.due_on > today)
}

pub fn Jobs.add_offers(edit self, offers: [Job]) {
  proved require offers.all_distinct(job => job.id)
  proved require every job in offers {
    every staged in @all { staged.job.id != job.id }
  }

  claim @all == old @all + offers.map(job => StagedJob { job, stage: :offered })

  @all += offers.map(job => StagedJob { job, stage: :offered })
}

// Reprints go straight on the docket.
pub fn Jobs.add_reprints(edit self, jobs: [Job]) {
  proved require every job in jobs { job.is_reprint() and job.client != :museum }
  proved require every staged in @all { not staged.job.is_reprint() }
  proved require @all.count(staged => staged.stage != :offered) + jobs.size <= 6
  proved require jobs.all_distinct(job => job.id)
  proved require every job in jobs {
    every staged in @all { staged.job.id != job.id }
  }

  claim @all == old @all + jobs.map(job => StagedJob { job, stage: :accepted })

  // The rest follows from that, and is spelled out only for the shop's proofs.
  claim @all.filter(staged => staged.job.is_reprint())
    == jobs.map(job => StagedJob { job, stage: :accepted })
  claim @all.count(staged => staged.stage == :offered)
    == (old @all).count(staged => staged.stage == :offered)
  claim @all.count(staged => staged.job.client == :museum)
    == (old @all).count(staged => staged.job.client == :museum)

  @all += jobs.map(job => StagedJob { job, stage: :accepted })
}
