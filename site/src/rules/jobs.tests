import ./job { Format }
import ./samples { sample_job }

// The jobs' ids count from 0, and all are offered on day 1 and due on day 2.
fn offered(formats: [Format]) -> Jobs {
  var jobs = Jobs()
  jobs.add_offers(List.filled_by(formats.size, id => sample_job(id: id, format: formats[id])))
  jobs
}

test "a job is accepted once, and before it goes on the sheet" {
  var jobs = offered([:flyer])
  expect not jobs.put_on_sheet(0)
  expect jobs.accept(0)
  expect not jobs.accept(0)
  expect jobs.put_on_sheet(0)
  expect not jobs.put_on_sheet(0)
  expect jobs.free_cells() == 7
}

test "the docket takes six jobs" {
  var jobs = offered(List.filled(7, Format.flyer))
  for id in 0..6 { expect jobs.accept(id) }
  expect not jobs.accept(6)
}

test "a full sheet takes nothing more until a job comes off" {
  var jobs = offered([:broadsheet, :broadsheet, :flyer])
  for id in 0..3 { jobs.accept(id) }
  for id in 0..2 { expect jobs.put_on_sheet(id) }
  expect not jobs.put_on_sheet(2)
  expect jobs.take_off_sheet(0)
  expect jobs.put_on_sheet(2)
}

test "a job can be handed back only on the day of its offer" {
  var jobs = offered([:flyer])
  jobs.accept(0)
  expect not jobs.hand_back(0, 2)
  expect jobs.hand_back(0, 1)
  expect jobs.docket().is_empty()
}

test "an offer lasts a day, and an accepted job lasts until it's due" {
  var jobs = offered([:flyer, :flyer])
  jobs.accept(1)
  expect jobs.due_by(1).is_empty()
  jobs.end_day(1)
  expect jobs.all.map(staged => staged.job.id) == [1]
  expect jobs.due_by(2).size == 1
  jobs.end_day(2)
  expect jobs.all.is_empty()
}
