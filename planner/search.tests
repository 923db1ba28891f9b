import random
import ../sterilizer { plan }
import ../tests/helpers/inspector { expect_none_could_be_saved, inspect }
import ../tests/helpers/model { soonest_alone }
import ../tests/helpers/random_departments {
  expect_some, follow, quarter_hour, random_request, reorder, rush_some,
}
import ../tests/helpers/reading { latest_allowed, ready_times }
import ./lateness { late_trays }
import ./plans { Placement }
import ./request { Cycle, Downtime, Machine, Policy, Request, Shelf, Tray }
import ./routes { Route }
import ./samples { hour, machine, minute, peroxide, shelf, space, steam, tray }

test "a late tray is moved to an idle machine" {
  machines = [Machine { ..machine(1), free_at: hour }, machine(2)]
  request = Request { now: 0, trays: [tray(1, 90 * minute)], machines }
  job = Job(request)

  var schedule = Schedule(job)
  schedule.insert(job, 0, [Route { machine: 0, cycle: 0 }])
  expect schedule.late_trays(job) == [0]

  rescue_packed(job, edit schedule)
  expect schedule.late_trays(job).is_empty()
}

test "a tray that's only late because of its test is moved too" {
  machines = [Machine { ..machine(1), free_at: 1 }, machine(2)]
  request = Request { now: 0, trays: [Tray { ..tray(1, 2 * hour), needs_test: true }], machines }
  job = Job(request)

  var schedule = Schedule(job)
  schedule.insert(job, 0, [Route { machine: 0, cycle: 0 }])
  rescue_packed(job, edit schedule)
  expect schedule.queues.map(queue => queue.size) == [0, 1]
}

test "a late tray is looked at again once another has made room for it" {
  trays = [tray(1, 150 * minute), tray(2, hour, [steam.id, peroxide.id]), tray(3, 150 * minute)]
  machines = [
    Machine { ..machine(1), free_at: 9 * hour },
    machine(2, [steam]),
    machine(3, [peroxide]),
  ]
  one_tray_wide = [Shelf { ..shelf, space: space(300) }]
  request = Request {
    now: 0,
    trays,
    machines: machines.map(one => Machine { ..one, shelves: one_tray_wide }),
  }

  job = Job(request)

  var schedule = Schedule(job)
  for index, on in [0, 1, 1] {
    var batch = Batch(request.machines[on], 0)
    expect batch.add(request.machines[on], trays, index, 0)
    schedule.append(job, on, batch)
  }

  expect schedule.late_trays(job) == [0, 1]
  rescue_packed(job, edit schedule)
  expect schedule.late_trays(job).is_empty()
}

// A large backlog gets too few rounds for them to come across every late tray.
test "with no rounds at all, machines that come back into service save the trays that they can" {
  var rng = random.new(each(0..40))
  request = random_request(edit rng, 20, 3)
  short_handed = plan(Request { ..request, machines: request.machines[..1] })
  schedule = best_schedule(Job(request, short_handed, short_handed), short_handed, max_rounds: 0)
  inspect(request, as_plan(request, schedule))
}

test "with no rounds at all, a long breakdown leaves no late tray behind" (seed: u32) {
  var rng = random.new(seed), request = random_request(edit rng, 20, 3)
  if rng.chance(0.5) { expect_some(edit rng, edit request) }
  if rng.chance(0.5) { rush_some(edit rng, edit request) }

  previous = plan_with_no_rounds(request, Plan {})
  from = request.now + quarter_hour * rng.below(8)
  request.machines[0].downtime.push(Downtime { from, until: from + 7 * 24 * hour })
  inspect(request, plan_with_no_rounds(request, each(previous, Plan {})))
}

fn plan_with_no_rounds(request: Request, previous: Plan) -> Plan {
  packed = request.without_expected()
  alone = as_plan(packed, best_schedule(Job(packed, previous, previous), previous, max_rounds: 0))
  as_plan(request, best_around(Job.around(request, alone), alone, max_rounds: 0))
}

test "with no rounds at all, a tray that's marked as rush is as soon as it could be alone" (
  seed: u32,
) {
  var rng = random.new(seed), request = random_request(edit rng, 14, rng.between(1, 3))
  previous = as_plan(request, best_schedule(Job(request), Plan {}, max_rounds: 0))

  // With that much time, no tray's promise is in the way.
  for edit one in request.trays { one.deadline += 100 * hour }
  marked = rng.below(14)
  request.trays[marked].is_rush = true
  schedule = best_schedule(Job(request, previous, previous), previous, max_rounds: 0)
  expect ready_times(as_plan(request, schedule)).get(request.trays[marked].id)
    == soonest_alone(request, request.trays[marked])
}

test "with no rounds at all, a plan with rush trays keeps every rule" (seed: u32) {
  var rng = random.new(seed), request = random_request(edit rng, 20, rng.between(1, 3))
  previous = as_plan(request, best_schedule(Job(request), Plan {}, max_rounds: 0))
  rush_some(edit rng, edit request)
  schedule = best_schedule(Job(request, previous, previous), previous, max_rounds: 0)
  inspect(request, as_plan(request, schedule))
}

fn as_plan(request: Request, schedule: Schedule) -> Plan {
  queues = List.filled_by(
    request.machines.size,
    at => queue_for(request, request.machines[at], schedule.queues[at]),
  )

  Plan { queues, late: late_trays(request, queues) }
}

test "with no rounds at all, no expected tray is late that a load of its own would save" (
  seed: u32,
) {
  var rng = random.new(seed), request = random_request(edit rng, 14, rng.between(1, 3))
  expect_some(edit rng, edit request)
  packed = request.without_expected()
  packed_plan = as_plan(packed, best_schedule(Job(packed), Plan {}, max_rounds: 0))
  schedule = best_around(Job.around(request, packed_plan), packed_plan, max_rounds: 0)
  inspect(request, as_plan(request, schedule))
  expect_none_could_be_saved(
    request,
    as_plan(request, schedule),
    latest_allowed(packed, packed_plan),
  )
}

// Tray 1 would be ready soonest on machine 2. But without it, machine 1 would be held for tray 3,
// past tray 2's wait limit.
test "an expected tray is saved on its own machine, if leaving would leave that held for too long" {
  uncooled = Cycle { ..steam, id: 3, cooling_seconds: 0 }
  trays: List<Tray> = [
    Tray { ..tray(1, 70 * minute, [1, 2, 3]), waiting_since: 1, is_expected: true },
    tray(2),
    Tray { ..tray(3), waiting_since: hour, is_expected: true },
  ]

  quick = Cycle { ..peroxide, test: :unavailable }
  machines = [machine(1, [steam, uncooled]), machine(2, [quick])]
  request = Request { now: 0, trays, machines, policy: Policy { max_wait_seconds: minute } }
  job = Job(request)

  var schedule = Schedule(job)
  schedule.insert_alone(job, 0, Route { machine: 0, cycle: 0 }, 0)
  schedule.insert_alone(job, 1, Route { machine: 0, cycle: 0 }, 1)
  schedule.insert(job, 2, job.routes[2])
  expect schedule.late_trays(job) == [0] and allows_holds(job, schedule)

  settle_expected(job, edit schedule)
  expect schedule.late_trays(job).is_empty() and allows_holds(job, schedule)
  expect schedule.queues.map(queue => queue.size) == [2, 0]
}

// The rounds often mend a bad start, so a slip here seldom shows in a plan.
test "the search starts from the last plan's loads, in their order and on their shelves" (
  seed: u32,
) {
  var rng = random.new(seed), request = random_request(edit rng, 12, 3)
  previous = plan(request)
  follow(previous, edit request, until: request.now + quarter_hour * rng.below(6))
  reorder(edit rng, edit request)

  schedule = first_schedule(Job(request, previous, previous), previous, max_rounds: 0)
  expect schedule.cost().missed_cutoffs == 0
  for queue in previous.queues {
    at = request.machines.find_where(one => one.id == queue.machine_id) else panic("it's listed")
    batches = schedule.queues[at].map(run => run.batch)
    loads = queue.loads.filter(load => load.starts_at >= request.now)
    expect batches.map(batch => request.machines[at].cycles[batch.cycle].id)
      == loads.map(load => load.cycle_id)

    expect batches.map(batch => layout(batch.placements))
      == loads.map(load => layout(load.placements))
  }
}

fn layout(placements: [Placement]) -> List<(Int, Int, Int)> {
  placements.map(place => (place.tray_id, Int(place.shelf), place.offset_mm))
}
