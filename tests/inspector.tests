// Checks a plan as a supervisor would, by ids and from the rules' own words. It calls none of the
// planner's code.

import ../planner/plans { Load, Plan }
import ../planner/request { Cycle, Machine, Policy, Request, Tray }
import ./rescue { runs_without, timed }

pub fn inspect(request: Request, plan: Plan) {
  expect plan.queues.map(queue => queue.machine_id) == request.machines.map(machine => machine.id)

  var ready = Map<Int, Int>()
  for at, machine in request.machines {
    var free_at: Int = max(request.now, machine.free_at)
    expect holds_keep_limits(request, machine, plan.queues[at].loads)
    for next, load in plan.queues[at].loads {
      inspect_load(request, machine, load)
      if plan.queues[at].loads.get(next + 1) is some(behind)
          and load.starts_at > load.earliest_start {
        expect load.ends_at + request.policy.margin_seconds <= behind.earliest_start
      }

      expect load.starts_at >= load.earliest_start >= free_at
      inspect_wait(request, machine, load, free_at)
      free_at = load.ends_at

      for place in load.placements {
        expect not ready.has(place.tray_id)
        ready[place.tray_id] = load.ready_at
      }
    }
  }

  late = request.trays.filter(
    tray => ready.get(tray.id) is not some(_) or ready[tray.id] > tray.deadline
  )
  expect plan.late.map(entry => entry.tray_id) == late.map(tray => tray.id)
  for at, entry in plan.late {
    expect request.trays[entry.tray_index] == late[at]
    match entry.outlook {
      :ready_at(time) => {
        expect ready.get(entry.tray_id) == time
        expect times_if_last(request, plan, entry.tray_index).all(other => time <= other)
      }
      :unplanned(:overdue) => {
        expect not ready.has(entry.tray_id) and fits_anywhere(request, late[at])
        expect is_overdue(request, late[at])
      }
      :unplanned(_) => expect not ready.has(entry.tray_id) and not fits_anywhere(request, late[at])
    }
  }
}

fn is_overdue(request: Request, tray: Tray) -> Bool {
  tray.is_expected and tray.waiting_since <= request.now
}

pub fn is_rush(tray: Tray) -> Bool { tray.is_rush and not tray.is_expected }

fn inspect_load(request: Request, machine: Machine, load: Load) {
  cycle = machine.cycles[load.cycle_index]
  trays = load.placements.map(place => request.trays[place.tray_index])
  shelves = load.placements.map(place => Int(place.shelf))
  expect cycle.id == load.cycle_id and not trays.is_empty()
  expect trays.map(tray => tray.id) == load.placements.map(place => place.tray_id)
  expect may_run(machine, cycle, trays, shelves)
  expect trays.map(tray => tray.is_expected) == load.placements.map(place => place.is_expected)
  expect trays.all(tray => tray.waiting_since <= load.starts_at and not is_overdue(request, tray))
  expect load.grams == trays.sum(tray => Int(tray.grams))

  for at, place in load.placements {
    right = place.offset_mm + trays[at].space.width_mm
    expect place.offset_mm >= 0 and right <= machine.shelves[place.shelf].space.width_mm
    expect load.placements.count(
      other => other.shelf == place.shelf and place.offset_mm <= other.offset_mm < right
    ) == 1
  }

  expect load.ends_at == load.starts_at + cycle.run_seconds
  expect machine.downtime.all(down => down.until <= load.starts_at or down.from >= load.ends_at)
  expect load.is_tested == (test_time(cycle, trays) is not none)
  expect load.ready_at == load.ends_at + cycle.cooling_seconds + (test_time(cycle, trays) else 0)
}

// A load that could have started sooner has to leave all of its trays on time, and have no rush
// tray.
fn inspect_wait(request: Request, machine: Machine, load: Load, free_at: Int) {
  times = load.placements.map(place => Int(request.trays[place.tray_index].waiting_since))
  from = (times + [free_at]).max() else free_at
  expect load.earliest_start == first_opening(machine, from, load.ends_at - load.starts_at)
  has_rush = load.placements.any(place => is_rush(request.trays[place.tray_index]))
  expect (load.start_reason is :rush) == has_rush
  if has_rush {
    expect load.starts_at == first_opening(machine, free_at, load.ends_at - load.starts_at)
  }

  if load.starts_at == load.earliest_start { return }

  for place in load.placements {
    tray = request.trays[place.tray_index]
    expect load.ready_at + request.policy.margin_seconds <= tray.deadline
    expect load.starts_at <= tray.waiting_since + request.policy.max_wait_seconds
  }
}

// A hold is a wait for each of the load's trays that could have gone sooner, and it ends by the
// wait limit of each packed tray behind it.
pub fn holds_keep_limits(request: Request, machine: Machine, loads: [Load]) -> Bool {
  Policy { max_wait_seconds, margin_seconds, .. } = request.policy
  var free_at: Int = max(request.now, machine.free_at)
  for at, load in loads {
    run = load.ends_at - load.starts_at
    for place in load.placements {
      tray = request.trays[place.tray_index]
      chance = first_opening(machine, max(free_at, tray.waiting_since), run)
      if chance == load.earliest_start { continue }

      next_down = machine.downtime.filter(down => down.until > chance).map(down => down.from).min()
      if next_down is some(from) and load.ends_at + margin_seconds > from { return false }
      if is_rush(tray) or load.ready_at + margin_seconds > tray.deadline { return false }
      if load.starts_at > tray.waiting_since + max_wait_seconds { return false }
    }

    if first_opening(machine, free_at, run) < load.earliest_start {
      for place in loads[at + 1..].flat_map(behind => behind.placements) {
        tray = request.trays[place.tray_index]
        is_too_long = load.earliest_start > tray.waiting_since + max_wait_seconds
        if is_too_long and not tray.is_expected { return false }
      }
    }

    free_at = load.earliest_start + run
  }

  true
}

pub fn first_opening(machine: Machine, free_at: Int, run: Int) -> Int {
  openings = machine.downtime.map(down => max(free_at, down.until)) + [free_at]
  openings
      .filter(time => machine.downtime.all(down => down.until <= time or down.from >= time + run))
      .min()
    else panic("there's room after the last downtime")
}

// When a tray would be ready in each load of its own that it could have after a machine's others.
// An expected tray has none if its leaving would leave a load held for too long.
fn times_if_last(request: Request, plan: Plan, index: Size) -> List<Int> {
  tray = request.trays[index]
  var times = List<Int>()
  for at, machine in request.machines {
    others = timed(request, machine, runs_without(plan.queues[at].loads, index))
    if tray.is_expected and not holds_keep_limits(request, machine, others) { return [] }

    free_at = others.last()?.ends_at else max(request.now, machine.free_at)
    for cycle in machine.cycles.filter(cycle => fits_alone(machine, cycle, tray)) {
      start = first_opening(machine, max(free_at, tray.waiting_since), cycle.run_seconds)
      times.push(
        start + cycle.run_seconds + cycle.cooling_seconds + (test_time(cycle, [tray]) else 0)
      )
    }
  }

  times
}

// When a packed tray would be ready if it had the department to itself.
pub fn soonest_alone(request: Request, tray: Tray) -> Int? {
  var times = List<Int>()
  for machine in request.machines {
    for cycle in machine.cycles.filter(cycle => fits_alone(machine, cycle, tray)) {
      start = first_opening(machine, max(request.now, machine.free_at), cycle.run_seconds)
      times.push(
        start + cycle.run_seconds + cycle.cooling_seconds + (test_time(cycle, [tray]) else 0)
      )
    }
  }

  times.min()
}

// How long the test of these trays takes, or none if they have no test.
pub fn test_time(cycle: Cycle, trays: [Tray]) -> Int? {
  match cycle.test {
    :every_load(seconds) => Int(seconds)
    :on_request(seconds) if trays.any(tray => tray.needs_test) => Int(seconds)
    else => none
  }
}

// Whether the trays may run together, with each on the shelf that's given for it.
pub fn may_run(machine: Machine, cycle: Cycle, trays: [Tray], shelves: [Int]) -> Bool {
  var widths = List.filled(machine.shelves.size, 0), weights = List.filled(machine.shelves.size, 0)
  for at, tray in trays {
    on = shelves[at]
    shelf = machine.shelves[on]
    widths[on] += tray.space.width_mm
    weights[on] += tray.grams
    if widths[on] > shelf.space.width_mm or weights[on] > shelf.max_grams { return false }
    if tray.space.depth_mm > shelf.space.depth_mm { return false }
    if tray.space.height_mm > shelf.space.height_mm { return false }
    if tray.level is :bottom_shelf and on > 0 { return false }
    if tray.level is :top_shelf and on + 1 < machine.shelves.size { return false }
    if tray.needs_test and test_time(cycle, trays) is none { return false }
    if not tray.cycles.has(cycle.id) { return false }
  }

  weights.sum() <= cycle.max_grams
}

fn fits_anywhere(request: Request, tray: Tray) -> Bool {
  request.machines.any(machine => machine.cycles.any(cycle => fits_alone(machine, cycle, tray)))
}

pub fn fits_alone(machine: Machine, cycle: Cycle, tray: Tray) -> Bool {
  for shelf in 0..machine.shelves.size {
    if may_run(machine, cycle, [tray], [shelf]) { return true }
  }

  false
}

// When each tray that's in a load is ready, by its id.
pub fn ready_times(plan: Plan) -> Map<Int, Int> {
  loads = plan.queues.flat_map(queue => queue.loads)
  Map.of_pairs(loads.flat_map(load => load.placements.map(place => (place.tray_id, load.ready_at))))
}

// How late each tray of a plan with no expected trays may be ready, once there are some.
pub fn latest_allowed(request: Request, plan: Plan) -> Map<Int, Int> {
  var limits = ready_times(plan)
  for tray in request.trays.filter(tray => not is_rush(tray)) {
    if edit limits.get(tray.id) is some(limit) {
      limit = max(limit, tray.deadline - request.policy.margin_seconds)
    }
  }

  limits
}
