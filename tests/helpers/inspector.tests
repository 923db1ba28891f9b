// Checks a plan as a supervisor would, by ids and from the rules' own words. It calls none of the
// planner's code.

import ../../planner/plans { Load, Plan }
import ../../planner/request { Machine, Policy, Request, Tray }
import ./model { PlainRun, first_opening, fits_alone, may_run, runs_without, test_time, timed }
import ./reading { is_overdue, is_rush }

pub fn inspect(request: Request, plan: Plan) {
  expect plan.queues.map(queue => queue.machine_id) == request.machines.map(machine => machine.id)

  var ready = Map<Int, Int>()
  for at, machine in request.machines {
    var free_at: Int = max(request.now, machine.free_at)
    expect holds_keep_limits(request, machine, plan.queues[at].loads)
    for next, load in plan.queues[at].loads {
      inspect_load(request, machine, load)
      if plan.queues[at].loads.get(next + 1) is some(behind)
          and load.starts_at > load.earliest_start {
        expect load.ends_at + request.policy.margin_seconds <= behind.earliest_start
      }

      expect load.starts_at >= load.earliest_start >= free_at
      inspect_wait(request, machine, load, free_at)
      free_at = load.ends_at

      for place in load.placements {
        expect not ready.has(place.tray_id)
        ready[place.tray_id] = load.ready_at
      }
    }
  }

  late = request.trays.filter(
    tray => ready.get(tray.id) is not some(_) or ready[tray.id] > tray.deadline
  )
  expect plan.late.map(entry => entry.tray_id) == late.map(tray => tray.id)
  for at, entry in plan.late {
    expect request.trays[entry.tray_index] == late[at]
    match entry.outlook {
      :ready_at(time) => {
        expect ready.get(entry.tray_id) == time
        expect times_if_last(request, plan, entry.tray_index).all(other => time <= other)
      }
      :unplanned(:overdue) => {
        expect not ready.has(entry.tray_id) and fits_anywhere(request, late[at])
        expect is_overdue(request, late[at])
      }
      :unplanned(_) => expect not ready.has(entry.tray_id) and not fits_anywhere(request, late[at])
    }
  }
}

fn inspect_load(request: Request, machine: Machine, load: Load) {
  cycle = machine.cycles[load.cycle_index]
  trays = load.placements.map(place => request.trays[place.tray_index])
  shelves = load.placements.map(place => Int(place.shelf))
  expect cycle.id == load.cycle_id and not trays.is_empty()
  expect trays.map(tray => tray.id) == load.placements.map(place => place.tray_id)
  expect may_run(machine, cycle, trays, shelves)
  expect trays.map(tray => tray.is_expected) == load.placements.map(place => place.is_expected)
  expect trays.all(tray => tray.waiting_since <= load.starts_at and not is_overdue(request, tray))
  expect load.grams == trays.sum(tray => Int(tray.grams))

  for at, place in load.placements {
    right = place.offset_mm + trays[at].space.width_mm
    expect place.offset_mm >= 0 and right <= machine.shelves[place.shelf].space.width_mm
    expect load.placements.count(
      other => other.shelf == place.shelf and place.offset_mm <= other.offset_mm < right
    ) == 1
  }

  expect load.ends_at == load.starts_at + cycle.run_seconds
  expect machine.downtime.all(down => down.until <= load.starts_at or down.from >= load.ends_at)
  expect load.is_tested == (test_time(cycle, trays) is not none)
  expect load.ready_at == load.ends_at + cycle.cooling_seconds + (test_time(cycle, trays) else 0)
}

// A load that could have started sooner has to leave all of its trays on time, and have no rush
// tray.
fn inspect_wait(request: Request, machine: Machine, load: Load, free_at: Int) {
  times = load.placements.map(place => Int(request.trays[place.tray_index].waiting_since))
  from = (times + [free_at]).max() else free_at
  expect load.earliest_start == first_opening(machine, from, load.ends_at - load.starts_at)
  has_rush = load.placements.any(place => is_rush(request.trays[place.tray_index]))
  expect (load.start_reason is :rush) == has_rush
  if has_rush {
    expect load.starts_at == first_opening(machine, free_at, load.ends_at - load.starts_at)
  }

  if load.starts_at == load.earliest_start { return }

  for place in load.placements {
    tray = request.trays[place.tray_index]
    expect load.ready_at + request.policy.margin_seconds <= tray.deadline
    expect load.starts_at <= tray.waiting_since + request.policy.max_wait_seconds
  }
}

// A hold is a wait for each of the load's trays that could have gone sooner, and it ends by the
// wait limit of each packed tray behind it.
fn holds_keep_limits(request: Request, machine: Machine, loads: [Load]) -> Bool {
  Policy { max_wait_seconds, margin_seconds, .. } = request.policy
  var free_at: Int = max(request.now, machine.free_at)
  for at, load in loads {
    run = load.ends_at - load.starts_at
    for place in load.placements {
      tray = request.trays[place.tray_index]
      chance = first_opening(machine, max(free_at, tray.waiting_since), run)
      if chance == load.earliest_start { continue }

      next_down = machine.downtime.filter(down => down.until > chance).map(down => down.from).min()
      if next_down is some(from) and load.ends_at + margin_seconds > from { return false }
      if is_rush(tray) or load.ready_at + margin_seconds > tray.deadline { return false }
      if load.starts_at > tray.waiting_since + max_wait_seconds { return false }
    }

    if first_opening(machine, free_at, run) < load.earliest_start {
      for place in loads[at + 1..].flat_map(behind => behind.placements) {
        tray = request.trays[place.tray_index]
        is_too_long = load.earliest_start > tray.waiting_since + max_wait_seconds
        if is_too_long and not tray.is_expected { return false }
      }
    }

    free_at = load.earliest_start + run
  }

  true
}

// When a tray would be ready in each load of its own that it could have after a machine's others.
// An expected tray has none if its leaving would leave a load held for too long.
fn times_if_last(request: Request, plan: Plan, index: Size) -> List<Int> {
  tray = request.trays[index]
  var times = List<Int>()
  for at, machine in request.machines {
    others = timed(request, machine, runs_without(plan.queues[at].loads, index))
    if tray.is_expected and not holds_keep_limits(request, machine, others) { return [] }

    free_at = others.last()?.ends_at else max(request.now, machine.free_at)
    for cycle in machine.cycles.filter(cycle => fits_alone(machine, cycle, tray)) {
      start = first_opening(machine, max(free_at, tray.waiting_since), cycle.run_seconds)
      times.push(
        start + cycle.run_seconds + cycle.cooling_seconds + (test_time(cycle, [tray]) else 0)
      )
    }
  }

  times
}

fn fits_anywhere(request: Request, tray: Tray) -> Bool {
  request.machines.any(machine => machine.cycles.any(cycle => fits_alone(machine, cycle, tray)))
}

// Tries every load of its own for each expected tray that's late. `limits` says how late each
// packed tray may be ready, by its id.
pub fn expect_none_could_be_saved(request: Request, plan: Plan, limits: Map<Int, Int>) {
  late = Set.of(plan.late.map(entry => entry.tray_id))
  for entry in plan.late {
    tray = request.trays[entry.tray_index]
    if not tray.is_expected or entry.outlook is :unplanned(_) { continue }

    rest = plan.queues.map(queue => runs_without(queue.loads, entry.tray_index))
    for on, machine in request.machines {
      for cycle in 0..machine.cycles.size {
        if not fits_alone(machine, machine.cycles[cycle], tray) { continue }

        for at in 0..=rest[on].size {
          var queues = copy rest
          queues[on].insert(at, PlainRun { cycle, trays: [entry.tray_index] })
          if late_if_allowed(request, queues, limits) is some(late_then) {
            expect late_then.has(tray.id) or not late.has_all(late_then)
          }
        }
      }
    }
  }
}

// Returns the ids of the late trays, or none if a hold or a packed tray is past its limit.
pub fn late_if_allowed(
  request: Request,
  queues: [List<PlainRun>],
  limits: Map<Int, Int>,
) -> Set<Int>? {
  var late = Set<Int>()
  for on, machine in request.machines {
    loads = timed(request, machine, queues[on])
    if not holds_keep_limits(request, machine, loads) { return none }

    for load in loads {
      for place in load.placements {
        if limits.get(place.tray_id) is some(limit) and load.ready_at > limit { return none }
        if load.ready_at > request.trays[place.tray_index].deadline { late.add(place.tray_id) }
      }
    }
  }

  late
}
