import ./request { Downtime, Policy, Request, Tray }
import ./samples { hour, machine, minute, peroxide, steam, tray }

fn inserted_in_order(request: Request) -> Schedule {
  job = Job(request)
  var schedule = Schedule(job)
  for index, routes in job.routes { schedule.insert(job, index, routes) }
  schedule
}

// The ids of the trays in each run of each machine.
fn Schedule.ids(self) -> Text {
  "{@queues.map(queue => queue.map(run => run.batch.placements.map(place => place.tray_id)))}"
}

fn on_one_machine(trays: [Tray]) -> Schedule {
  inserted_in_order(Request { now: 0, trays, machines: [machine(1)] })
}

test "trays share a run until it's full" {
  expect on_one_machine(List.filled_by(5, id => tray(id))).ids() == "[[[0, 1, 2, 3], [4]]]"
}

test "an urgent tray goes ahead of a run that has time to spare" {
  gas = tray(1, cycles: [peroxide.id])
  expect on_one_machine([gas, tray(2)]).ids() == "[[[1], [2]]]"
  expect on_one_machine([gas, tray(2, 90 * minute)]).ids() == "[[[2], [1]]]"
}

test "a tray also goes ahead to keep its margin" {
  trays = [tray(1, cycles: [peroxide.id]), tray(2, 2 * hour)]
  expect on_one_machine(trays).ids() == "[[[1], [2]]]"

  request = Request { now: 0, trays, machines: [machine(1)], policy: Policy { margin_seconds: 1 } }
  expect inserted_in_order(request).ids() == "[[[2], [1]]]"
}

test "a tray's test doesn't hold up a tray that can't afford it" {
  implant = Tray { ..tray(2), needs_test: true }
  expect on_one_machine([tray(1, 2 * hour), implant]).ids() == "[[[1, 2]]]"
  expect on_one_machine([tray(1, 2 * hour - 1), implant]).ids() == "[[[1], [2]]]"
}

test "a tray goes to the machine that has it ready first" {
  busy = Machine { ..machine(1), free_at: hour }
  down = Machine { ..machine(2), downtime: [Downtime { from: hour - 1, until: hour }] }
  request = Request { now: 0, trays: [tray(1)], machines: [busy, down, machine(3)] }
  expect inserted_in_order(request).ids() == "[[], [], [[1]]]"
}

test "the cost counts what's late, and by how much" {
  schedule = on_one_machine([tray(1, hour), tray(2, 90 * minute)])
  expect schedule.cost() == Cost {
    late_trays: 1,
    late_seconds: 30 * minute,
    tight_trays: 1,
    loads: 1,
    ready_total: 3 * hour,
  }
}

test "removing trays drops an empty run, and leaves no trace in the cost" {
  request = Request { now: 0, trays: List.filled_by(6, id => tray(id)), machines: [machine(1)] }
  var schedule = inserted_in_order(request)
  schedule.remove(Job(request), [0, 1, 2, 3, 4])
  expect schedule.ids() == "[[[5]]]"
  expect schedule.cost() == on_one_machine([tray(5)]).cost()
}
