// The jobs that the shop knows of, on their way from the counter to the sheet.
import json { Json }
import ./job { Job }
import ./sheet

pub const docket_size = 6

pub type Stage = offered | accepted | on_sheet
pub Stage is Json

pub data Order is Json { job: Job, stage: Stage }

fn Order.cells_used(self) -> Size {
  if @stage == :on_sheet { @job.format.cells() } else { 0 }
}

pub type Orders { pub readonly all: List<Order> = [] }
  // The posters never take up more than one sheet.
  claim @all.sum(order => order.cells_used()) <= sheet.cells
  // No job is here twice.
  // allow(slow-guard): A shop has at most six promises and four offers.
  claim every later in 0..@all.size {
    every earlier in 0..later { @all[earlier].job.id != @all[later].job.id }
  }
  claim @all.count(order => order.stage != :offered) <= 6

pub Orders is Json

pub fn Orders.new() -> Orders { Orders {} }

pub fn Orders.jobs_at(self, stage: Stage) -> List<Job> {
  claim result.all_distinct(job => job.id)
  claim every job in result { @has_at(job.id, stage) }
  claim if stage == :on_sheet { result.sum(job => job.format.cells()) <= 8 }

  @all.filter(order => order.stage == stage).map(order => order.job)
}

// The jobs that the shop has promised, whether or not they're on the sheet.
pub fn Orders.docket(self) -> List<Order> { @all.filter(order => order.stage != :offered) }

pub fn Orders.free_cells(self) -> Int { sheet.cells - @all.sum(order => order.cells_used()) }

pub spec fn Orders.has_at(self, id: Int, stage: Stage) -> Bool {
  any order in @all { order.job.id == id and order.stage == stage }
}

// Whether these are the orders of `before`, with no change but to the stage of one job.
pub spec fn Orders.has_moved(self, before: Orders, id: Int, stage: Stage) -> Bool {
  @all.size == before.all.size and every at, order in before.all {
    @all[at].job == order.job
      and @all[at].stage == if order.job.id == id { stage } else { order.stage }
  }
}

pub spec fn Orders.is_promised(self, job: Job) -> Bool {
  any order in @all { order.job == job and order.stage != :offered }
}

// Each move returns false, and changes nothing, if the job can't make it from where it is.
pub fn Orders.accept(edit self, id: Int) -> ignorable Bool {
  at = @find(id, :offered) else return false
  if @docket().size >= docket_size { return false }
  @all[at].stage = :accepted
  true
}

// A promise can be taken back only on the day that it was made.
pub fn Orders.hand_back(edit self, id: Int, today: Int) -> ignorable Bool {
  at = @find(id, :accepted) else @find(id, :on_sheet) else return false
  if @all[at].job.offered_on != today { return false }
  @all[at].stage = :offered
  true
}

pub fn Orders.put_on_sheet(edit self, id: Int) -> ignorable Bool {
  at = @find(id, :accepted) else return false
  if @all[at].job.format.cells() > @free_cells() { return false }
  @all[at].stage = :on_sheet
  true
}

pub fn Orders.take_off_sheet(edit self, id: Int) -> ignorable Bool {
  at = @find(id, :on_sheet) else return false
  @all[at].stage = :accepted
  true
}

fn Orders.find(self, id: Int, stage: Stage) -> Int? {
  @all.find_where(order => order.job.id == id and order.stage == stage)
}

// The jobs on the sheet have been printed, so they leave the shop.
pub fn Orders.clear_sheet(edit self) {
  claim @all == (old @all).filter(order => order.stage != :on_sheet)
  claim @all.count(order => order.job.client == :museum)
    <= (old @all).count(order => order.job.client == :museum)

  @all.retain(order => order.stage != :on_sheet)
}

// The promised jobs that will be lost unless they're printed today.
pub fn Orders.due_by(self, today: Int) -> List<Job> {
  @docket().filter(order => order.job.due_on <= today).map(order => order.job)
}

// Drops the offers that weren't taken and the jobs that were due, and lets the next clients in.
pub fn Orders.end_day(edit self, today: Int, offers: [Job]) {
  proved require offers.all_distinct(job => job.id)
  proved require every job in offers {
    every order in @all { order.job.id != job.id }
  }

  claim @all
    == (old @all).filter(order => order.stage != :offered and order.job.due_on > today)
      + offers.map(job => Order { job, stage: :offered })
  claim every order in @all { order.stage == :offered or (old @all).has(order) }

  // No reprint is kept overnight, so the docket is left with ordinary jobs alone.
  claim if every order in old @all { not order.job.is_reprint() or order.job.due_on <= today } {
    @all.count(order => order.stage != :offered)
      <= (old @all).count(order => order.stage != :offered and not order.job.is_reprint())
  }

  spec keeps_mural = any order in old @all {
    order.job.client == :museum and order.stage != :offered and order.job.due_on > today
  }

  spec new_murals = offers.count(job => job.client == :museum)
  claim @all.count(order => order.job.client == :museum)
    <= new_murals
      + if keeps_mural { (old @all).count(order => order.job.client == :museum) } else { 0 }
  claim keeps_mural == any order in @all { order.stage != :offered and order.job.client == :museum }
  claim (new_murals > 0)
    == any order in @all { order.stage == :offered and order.job.client == :museum }

  // A promised job stays until its day is over.
  claim every order in old @all {
    if order.stage != :offered and order.job.due_on > today { @all.has(order) }
  }

  @all.retain(order => order.stage != :offered and order.job.due_on > today)
  for job in offers { @all.push(Order { job, stage: :offered }) }
}

// Reprints go straight on the docket.
pub fn Orders.add_reprints(edit self, jobs: [Job]) {
  proved require every job in jobs { job.is_reprint() and job.client != :museum }
  proved require every order in @all { not order.job.is_reprint() }
  proved require @all.count(order => order.stage != :offered) + jobs.size <= 6
  proved require jobs.all_distinct(job => job.id)
  proved require every job in jobs {
    every order in @all { order.job.id != job.id }
  }

  claim @all == old @all + jobs.map(job => Order { job, stage: :accepted })
  claim @all.filter(order => order.job.is_reprint())
    == jobs.map(job => Order { job, stage: :accepted })
  claim @all.count(order => order.stage == :offered)
    == (old @all).count(order => order.stage == :offered)
  claim @all.count(order => order.job.client == :museum)
    == (old @all).count(order => order.job.client == :museum)

  @all += jobs.map(job => Order { job, stage: :accepted })
}
