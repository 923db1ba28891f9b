// The tracker asks again whenever something changes, and passes its last plan.

import random { Rng }
import ../planner/course
import ../planner/plans { Load, Placement, Plan, Queue }
import ../planner/request { Cycle, Machine, Millimeters, Policy, Request, Tray }
import ../planner/samples { hour, machine, minute, peroxide, shelf, space, steam, tray }
import ../sterilizer { plan }
import ./helpers/inspector { inspect }
import ./helpers/random_departments {
  amended, disrupt, follow, quarter_hour, random_newcomer, random_request, reorder, rush_some,
}
import ./helpers/reading { late_ids }

test "a load that has waited keeps its machine, unless the caller starts afresh" {
  policy = Policy { max_wait_seconds: 4 * hour, full_percent: 100 }
  morning = Request { now: 0, trays: [tray(1, 3 * hour)], machines: [machine(1)], policy }
  first = plan(morning)
  expect first.queues[0].loads[0].starts_at == 90 * minute

  newcomers = [2, 3].map(id => tray(id, 150 * minute, [peroxide.id]))
  later = Request { ..morning, now: 90 * minute, trays: newcomers + morning.trays }
  expect late_ids(plan(later, first)) == [2, 3]
  expect late_ids(plan(later)) == [1]
}

test "a new tray joins the load that's waiting for it" {
  policy = Policy { max_wait_seconds: hour, full_percent: 50 }
  morning = Request { now: 0, trays: [tray(1)], machines: [machine(1)], policy }
  later = Request { ..morning, now: minute, trays: [tray(2), tray(1)] }
  loads = plan(later, plan(morning)).queues[0].loads
  expect loads.map(load => (load.starts_at, load.start_reason)) == [(minute, :load_is_full)]
  expect loads[0].placements.map(place => place.tray_id) == [1, 2]
}

test "a tray leaves its planned load when its approval is withdrawn or its machine is gone" {
  morning = Request { now: 0, trays: [tray(1)], machines: [machine(1)] }
  later = each(
    Request { ..morning, trays: [tray(1, cycles: [peroxide.id])] },
    Request { ..morning, machines: [machine(2)] },
    Request { ..morning, machines: [Machine { ..machine(1), shelves: [] }, machine(2)] },
  )

  planned = plan(later, plan(morning))
  inspect(later, planned)
  expect planned.late.is_empty()
}

test "another department's plan, even with its loads doubled, does no harm" (seed: u32) {
  var rng = random.new(seed), other = plan(random_request(edit rng, 10, 3))
  for edit queue in other.queues { queue.loads = queue.loads + queue.loads }

  request = random_request(edit rng, 8, 2)
  inspect(request, plan(request, other))
}

// Each shelf's trays fill it to the millimeter, so the search is unlikely to find this load again,
// and there's no time for a second one.
test "a load that only just fits is kept as it was packed" {
  rows: List<List<Millimeters>> = [
    [101, 212, 287],
    [113, 190, 297],
    [127, 232, 241],
    [139, 152, 309],
    [163, 171, 266],
    [107, 181, 312],
  ]

  var trays = List<Tray>(), placements = List<Placement>()
  for column in 0..3 {
    for on, row in rows {
      tray_index = trays.size
      tray_id = 100 + tray_index
      trays.push(Tray { ..tray(tray_id, 90 * minute), grams: 1_000, space: space(row[column]) })
      offset_mm = row[..column].sum(width => Int(width))
      placements.push(Placement { tray_id, tray_index, shelf: on, offset_mm })
    }
  }

  tall = Machine { ..machine(1), shelves: List.filled(rows.size, shelf) }
  request = Request { now: 0, trays, machines: [tall] }
  load = Load { ..plan(request).queues[0].loads[0], placements, grams: 18_000 }
  packed = Plan { queues: [Queue { machine_id: 1, loads: [load] }] }
  inspect(request, packed)
  expect plan(request, packed) == packed
}

test "a load that's started as late as its margin allows is still on time" {
  policy = Policy { max_wait_seconds: 4 * hour, margin_seconds: 10 * minute, full_percent: 100 }
  morning = Request { now: 0, trays: [tray(1, 3 * hour)], machines: [machine(1)], policy }
  first = plan(morning)
  now = first.queues[0].loads[0].starts_at + 10 * minute
  newcomers = [2, 3].map(id => tray(id, now + hour, [peroxide.id]))
  expect late_ids(plan(Request { ..morning, now, trays: newcomers + morning.trays }, first))
    == [2, 3]
}

test "when staff run late, trays with that much to spare stay on time" (seed: u32) {
  (request, first) = running_late(seed)
  late = late_ids(plan(request, first))
  expect late.filter(id => id >= 10 and not late_ids(first).has(id)) == []
}

test "so they do if a newcomer is rush" (seed: u32) {
  var (request, first) = running_late(seed)
  request.trays[request.trays.size - 1].is_rush = true
  late = late_ids(plan(request, first))
  expect late.filter(id => id >= 10 and not late_ids(first).has(id)) == []
}

// Returns a plan, and the request that follows it, with newcomers whose ids are below 10.
fn running_late(seed: u32) -> (Request, Plan) {
  // The proof of rule 4 starts from this, so it has to be what running late really gives.
  claim succeeds and course.is_on_course(result.0, course.unchanged_part(result.0, result.1))

  // Any delay may run a load into a downtime, which no plan can help.
  var rng = random.new(seed), request = random_request(edit rng, 8, 2)
  for edit one in request.machines { one.downtime = [] }

  first = plan(request)
  lag = rng.between(1, quarter_hour)
  leave_spare(first, edit request, lag)
  follow(first, edit request, until: request.now + quarter_hour * rng.between(1, 6), lag: lag)
  for id in 0..5 {
    request.trays.push(random_newcomer(edit rng, id, request.now))
  }

  (request, first)
}

test "a tray that was on time isn't made even a second late for newcomers" {
  morning = Request { now: 0, trays: [tray(1, 2 * hour - 1)], machines: [machine(1)] }
  newcomers = [2, 3].map(id => tray(id, hour, [peroxide.id]))
  expect late_ids(plan(Request { ..morning, trays: newcomers + morning.trays }, plan(morning)))
    == [2, 3]
}

test "when a machine breaks down, the trays that were on time still come before newcomers" {
  morning = Request { now: 0, trays: [tray(1, 90 * minute)], machines: [machine(1)] }
  newcomers = [2, 3].map(id => tray(id, hour, [peroxide.id]))
  later = Request { now: 0, trays: newcomers + morning.trays, machines: [machine(2)] }
  expect late_ids(plan(later, plan(morning))) == [2, 3]
}

test "when a machine breaks down, newcomers get only the room that the other trays can spare" {
  trays: List<Tray> = [
    wide_tray(1, 120, steam),
    wide_tray(2, 150, peroxide),
    wide_tray(3, 60, peroxide),
    wide_tray(4, 120, steam),
    wide_tray(5, 180, steam),
  ]

  first = plan(Request { now: 0, trays, machines: [machine(1), machine(2)] })
  later = Request { now: 0, trays, machines: [machine(1)] }
  expect first.late.is_empty() and plan(later, first).late.is_empty()

  newcomers = [
    wide_tray(6, 150, peroxide),
    tray(7, 2 * hour, [peroxide.id]),
    wide_tray(8, 60, peroxide),
  ]
  expect late_ids(plan(Request { ..later, trays: trays + newcomers }, first)).filter(id => id <= 5)
    == []
}

test "whatever goes wrong, no more trays lose their time with newcomers than without" {
  set_time_limit(120s)
  var rng = random.new(each(0..100)), request = random_request(edit rng, 20, 3)
  first = plan(request)
  on_time = request.trays.map(one => one.id).filter(id => not late_ids(first).has(id))
  disrupt(edit rng, edit request)
  lost_anyway = late_ids(plan(request, first)).count(id => on_time.has(id))

  for id in 0..10 {
    request.trays.push(random_newcomer(edit rng, id, request.now))
  }

  second = plan(request, first)
  inspect(request, second)
  expect late_ids(second).count(id => on_time.has(id)) <= lost_anyway
}

// A tray that takes a whole shelf.
fn wide_tray(id: Int, due_minutes: Int, cycle: Cycle) -> Tray {
  Tray { ..tray(id, due_minutes * minute, [cycle.id]), space: shelf.space }
}

// Only one of the two can be on time, and tray 1's load has waited for an hour and a half.
test "a tray whose deadline is moved up doesn't take the place of one that has waited" {
  policy = Policy { max_wait_seconds: 4 * hour, full_percent: 100 }
  morning = Request { now: 0, trays: [tray(1, 3 * hour)], machines: [machine(1)], policy }
  trays = morning.trays + [tray(2, cycles: [peroxide.id])]
  var later = Request { ..morning, now: 90 * minute, trays }
  second = plan(later, plan(morning))
  expect second.late.is_empty()

  later.trays[1].deadline = 150 * minute
  expect late_ids(plan(later, second)) == [2]
}

test "a tray whose deadline is moved up still comes before newcomers" {
  policy = Policy { max_wait_seconds: 4 * hour, full_percent: 100 }
  morning = Request { now: 0, trays: [tray(1, 3 * hour)], machines: [machine(1)], policy }
  newcomers = [2, 3].map(id => tray(id, hour, [peroxide.id]))
  later = Request { ..morning, trays: newcomers + [tray(1, 90 * minute)] }
  expect late_ids(plan(later, plan(morning))) == [2, 3]
}

test "a change to some trays' deadlines, cycles or tests makes no other tray late" {
  set_time_limit(120s)
  var rng = random.new(each(0..150)), request = random_request(edit rng, 14, 2)
  first = plan(request)
  leave_spare(first, edit request, 0)
  follow(first, edit request, until: request.now + quarter_hour * rng.below(4))

  var may_be_late = late_ids(first)
  for edit one in request.trays {
    if rng.chance(0.3) {
      one = amended(edit rng, one, request.now)
      may_be_late.push(one.id)
    }
  }

  reorder(edit rng, edit request)
  second = plan(request, first)
  inspect(request, second)
  expect late_ids(second).filter(id => not may_be_late.has(id)) == []
}

// Moves each on-time tray's deadline to just that long after it's ready, so that more delay shows.
fn leave_spare(planned: Plan, edit request: Request, seconds: Int) {
  for load in planned.queues.flat_map(queue => queue.loads) {
    for place in load.placements {
      edit one = request.trays[place.tray_index]
      if load.ready_at <= one.deadline { one.deadline = load.ready_at + seconds }
    }
  }
}

test "over a shift, no tray that was on time becomes late" (seed: u32) {
  set_time_limit(120s)
  var rng = random.new(seed)
  work_shift(edit rng, plan_count: 16, fewest_new: 1, most_new: 1)
}

test "nor does one with rush marks that come and go" (seed: u32) {
  set_time_limit(120s)
  var rng = random.new(seed)
  work_shift(edit rng, plan_count: 8, fewest_new: 1, most_new: 3, has_rush: true)
}

// Here the machines fall behind, so a plan that's made afresh often has other trays late.
test "over a long, busy shift, no tray that was on time becomes late" {
  set_time_limit(120s)
  var rng = random.new(each(0..20))
  (fewest_new, most_new) = each((0, 3), (3, 6))
  work_shift(edit rng, 25, fewest_new, most_new)
}

fn work_shift(
  edit rng: Rng,
  plan_count: Int,
  fewest_new: Int,
  most_new: Int,
  has_rush: Bool = false,
) {
  var request = random_request(edit rng, 5, 2), next_id = 0
  var planned = Plan {}, on_time = Set<Int>()
  for _ in 0..plan_count {
    // The proof of rule 4 starts from this, so it has to be what following a plan really gives.
    invariant course.is_on_course(request, course.unchanged_part(request, planned))

    planned = plan(request, planned)
    inspect(request, planned)
    expect not planned.late.any(late => on_time.has(late.tray_id))
    on_time.extend(request.trays.map(one => one.id).filter(one => not late_ids(planned).has(one)))

    follow(planned, edit request, until: request.now + quarter_hour * rng.between(1, 3))
    for _ in 0..rng.between(fewest_new, most_new) {
      request.trays.push(random_newcomer(edit rng, next_id, request.now))
      next_id += 1
    }

    if has_rush { rush_some(edit rng, edit request) }
    reorder(edit rng, edit request)
  }
}
