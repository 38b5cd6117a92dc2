import ./job { Format }
import ./samples { sample_job }

// The jobs' ids count from 0, and all are offered on day 1 and due on day 2.
fn offered(formats: [Format]) -> Orders {
  var orders = Orders()
  orders.end_day(0, List.filled_by(formats.size, id => sample_job(id: id, format: formats[id])))
  orders
}

test "a job is accepted once, and before it goes on the sheet" {
  var orders = offered([:flyer])
  expect not orders.put_on_sheet(0)
  expect orders.accept(0)
  expect not orders.accept(0)
  expect orders.put_on_sheet(0)
  expect not orders.put_on_sheet(0)
  expect orders.free_cells() == 7
}

test "the docket takes six jobs" {
  var orders = offered(List.filled(7, Format.flyer))
  for id in 0..6 { expect orders.accept(id) }
  expect not orders.accept(6)
}

test "a full sheet takes nothing more until a job comes off" {
  var orders = offered([:broadsheet, :broadsheet, :flyer])
  for id in 0..3 { orders.accept(id) }
  for id in 0..2 { expect orders.put_on_sheet(id) }
  expect not orders.put_on_sheet(2)
  expect orders.take_off_sheet(0)
  expect orders.put_on_sheet(2)
}

test "a job can be handed back only on the day of its offer" {
  var orders = offered([:flyer])
  orders.accept(0)
  expect not orders.hand_back(0, 2)
  expect orders.hand_back(0, 1)
  expect orders.docket().is_empty()
}

test "an offer lasts a day, and a promise lasts until it's due" {
  var orders = offered([:flyer, :flyer])
  orders.accept(1)
  expect orders.due_by(1).is_empty()
  orders.end_day(1, [])
  expect orders.all.map(order => order.job.id) == [1]
  expect orders.due_by(2).size == 1
  orders.end_day(2, [])
  expect orders.all.is_empty()
}
