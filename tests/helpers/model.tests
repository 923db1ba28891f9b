// A slow, plain model of what a machine can run, and when. It calls none of the planner's code, so
// that one slip can't change both.

import ../../planner/plans { Load, Placement, Plan }
import ../../planner/request { Cycle, Machine, Request, Tray }
import ./reading { on_time_ids }

// The index of a cycle, and the indexes of its trays.
pub data PlainRun { cycle: Size, trays: List<Size> }

// Whether the trays may run together, with each on the shelf that's given for it.
pub fn may_run(machine: Machine, cycle: Cycle, trays: [Tray], shelves: [Int]) -> Bool {
  var widths = List.filled(machine.shelves.size, 0), weights = List.filled(machine.shelves.size, 0)
  for at, tray in trays {
    on = shelves[at]
    shelf = machine.shelves[on]
    widths[on] += tray.space.width_mm
    weights[on] += tray.grams
    if widths[on] > shelf.space.width_mm or weights[on] > shelf.max_grams { return false }
    if tray.space.depth_mm > shelf.space.depth_mm { return false }
    if tray.space.height_mm > shelf.space.height_mm { return false }
    if tray.level is :bottom_shelf and on > 0 { return false }
    if tray.level is :top_shelf and on + 1 < machine.shelves.size { return false }
    if tray.needs_test and test_time(cycle, trays) is none { return false }
    if not tray.cycles.has(cycle.id) { return false }
  }

  weights.sum() <= cycle.max_grams
}

pub fn fits_alone(machine: Machine, cycle: Cycle, tray: Tray) -> Bool {
  for shelf in 0..machine.shelves.size {
    if may_run(machine, cycle, [tray], [shelf]) { return true }
  }

  false
}

// Tries every shelf for each tray that doesn't have one yet.
pub fn can_pack(into: Machine, cycle: Cycle, trays: [Tray], shelves: [Int]) -> Bool {
  if not may_run(into, cycle, trays[..shelves.size], shelves) { return false }
  if shelves.size == trays.size { return true }
  for shelf in 0..into.shelves.size {
    if can_pack(into, cycle, trays, shelves + [shelf]) { return true }
  }

  false
}

// How long the test of these trays takes, or none if they have no test.
pub fn test_time(cycle: Cycle, trays: [Tray]) -> Int? {
  match cycle.test {
    :every_load(seconds) => Int(seconds)
    :on_request(seconds) if trays.any(tray => tray.needs_test) => Int(seconds)
    else => none
  }
}

pub fn first_opening(machine: Machine, free_at: Int, run: Int) -> Int {
  openings = machine.downtime.map(down => max(free_at, down.until)) + [free_at]
  openings
      .filter(time => machine.downtime.all(down => down.until <= time or down.from >= time + run))
      .min()
    else panic("there's room after the last downtime")
}

// Only the trays and times of these loads mean anything.
pub fn timed(request: Request, machine: Machine, runs: [PlainRun]) -> List<Load> {
  var loads = List<Load>(), free_at: Int = max(request.now, machine.free_at)
  for run in runs {
    cycle = machine.cycles[run.cycle]
    trays = run.trays.map(tray => request.trays[tray])
    for tray in trays { free_at = max(free_at, tray.waiting_since) }
    start = first_opening(machine, free_at, cycle.run_seconds)
    free_at = start + cycle.run_seconds
    loads.push(Load {
      cycle_id: cycle.id,
      cycle_index: run.cycle,
      placements: run.trays.map(at => Placement {
        tray_id: request.trays[at].id,
        tray_index: at,
        shelf: 0,
        offset_mm: 0,
      }),
      grams: 0,
      is_tested: false,
      earliest_start: start,
      starts_at: start,
      start_reason: :another_load_follows,
      ends_at: free_at,
      ready_at: free_at + cycle.cooling_seconds + (test_time(cycle, trays) else 0),
    })
  }

  loads
}

// When a packed tray would be ready if it had the department to itself.
pub fn soonest_alone(request: Request, tray: Tray) -> Int? {
  var times = List<Int>()
  for machine in request.machines {
    for cycle in machine.cycles.filter(cycle => fits_alone(machine, cycle, tray)) {
      start = first_opening(machine, max(request.now, machine.free_at), cycle.run_seconds)
      times.push(
        start + cycle.run_seconds + cycle.cooling_seconds + (test_time(cycle, [tray]) else 0)
      )
    }
  }

  times.min()
}

pub fn runs_without(loads: [Load], leaving: Size) -> List<PlainRun> {
  runs = loads.map(load => PlainRun {
    cycle: load.cycle_index,
    trays: load.placements.map(place => place.tray_index).filter(tray => tray != leaving),
  })

  runs.filter(run => not run.trays.is_empty())
}

// Every way to add a tray to the queues, in one of their runs or in a run of its own.
pub fn ways_to_add(
  request: Request,
  queues: [List<PlainRun>],
  next: Size,
) -> List<List<List<PlainRun>>> {
  var ways = List<List<List<PlainRun>>>()
  for on, current in request.machines {
    for at, run in queues[on] {
      trays = (run.trays + [next]).map(index => request.trays[index])
      if not can_pack(current, current.cycles[run.cycle], trays, []) { continue }

      var joined = copy queues
      joined[on][at].trays.push(next)
      ways.push(joined)
    }

    for cycle in 0..current.cycles.size {
      if not can_pack(current, current.cycles[cycle], [request.trays[next]], []) { continue }

      for at in 0..=queues[on].size {
        var alone = copy queues
        alone[on].insert(at, PlainRun { cycle, trays: [next] })
        ways.push(alone)
      }
    }
  }

  ways
}

// The trays that the plan had on time, and that still are if each of its loads runs as soon as it
// can, with those of its trays that fit.
pub fn still_on_time(request: Request, previous: Plan) -> Set<Int> {
  var found = Set<Int>()
  for queue in previous.queues {
    machine = request.machines.first_where(one => one.id == queue.machine_id) else continue
    runs = queue.loads.map(load => what_fits(request, machine, load))
    for load in timed(request, machine, runs.filter(run => not run.trays.is_empty())) {
      for place in load.placements {
        if load.ready_at <= request.trays[place.tray_index].deadline { found.add(place.tray_id) }
      }
    }
  }

  found.intersection(on_time_ids(previous))
}

// The request's trays have to be in the order that they were planned in.
fn what_fits(request: Request, machine: Machine, load: Load) -> PlainRun {
  var kept = List<Placement>()
  for next in load.placements.filter(place => place.shelf < machine.shelves.size) {
    places = kept + [next]
    trays = places.map(place => request.trays[place.tray_index])
    shelves = places.map(place => Int(place.shelf))
    if may_run(machine, machine.cycles[load.cycle_index], trays, shelves) { kept.push(next) }
  }

  PlainRun { cycle: load.cycle_index, trays: kept.map(place => place.tray_index) }
}
