// Tries every load of its own for each expected tray that's late. Like the inspector, it calls none
// of the planner's code.

import ../planner/plans { Load, Placement, Plan }
import ../planner/request { Machine, Request }
import ./inspector { first_opening, fits_alone, holds_keep_limits, test_time }

// The index of a cycle, and the indexes of its trays.
pub data PlainRun { cycle: Size, trays: List<Size> }

// `limits` says how late each packed tray may be ready, by its id.
pub fn expect_none_could_be_saved(request: Request, plan: Plan, limits: Map<Int, Int>) {
  late = Set.of(plan.late.map(entry => entry.tray_id))
  for entry in plan.late {
    tray = request.trays[entry.tray_index]
    if not tray.is_expected or entry.outlook is :unplanned(_) { continue }

    rest = plan.queues.map(queue => runs_without(queue.loads, entry.tray_index))
    for on, machine in request.machines {
      for cycle in 0..machine.cycles.size {
        if not fits_alone(machine, machine.cycles[cycle], tray) { continue }

        for at in 0..=rest[on].size {
          var queues = copy rest
          queues[on].insert(at, PlainRun { cycle, trays: [entry.tray_index] })
          if late_if_allowed(request, queues, limits) is some(late_then) {
            expect late_then.has(tray.id) or not late.has_all(late_then)
          }
        }
      }
    }
  }
}

pub fn runs_without(loads: [Load], leaving: Size) -> List<PlainRun> {
  runs = loads.map(load => PlainRun {
    cycle: load.cycle_index,
    trays: load.placements.map(place => place.tray_index).filter(tray => tray != leaving),
  })

  runs.filter(run => not run.trays.is_empty())
}

// Returns the ids of the late trays, or none if a hold or a packed tray is past its limit.
pub fn late_if_allowed(
  request: Request,
  queues: [List<PlainRun>],
  limits: Map<Int, Int>,
) -> Set<Int>? {
  var late = Set<Int>()
  for on, machine in request.machines {
    loads = timed(request, machine, queues[on])
    if not holds_keep_limits(request, machine, loads) { return none }

    for load in loads {
      for place in load.placements {
        if limits.get(place.tray_id) is some(limit) and load.ready_at > limit { return none }
        if load.ready_at > request.trays[place.tray_index].deadline { late.add(place.tray_id) }
      }
    }
  }

  late
}

// Only the trays and times of these loads mean anything.
pub fn timed(request: Request, machine: Machine, runs: [PlainRun]) -> List<Load> {
  var loads = List<Load>(), free_at: Int = max(request.now, machine.free_at)
  for run in runs {
    cycle = machine.cycles[run.cycle]
    trays = run.trays.map(tray => request.trays[tray])
    for tray in trays { free_at = max(free_at, tray.waiting_since) }
    start = first_opening(machine, free_at, cycle.run_seconds)
    free_at = start + cycle.run_seconds
    loads.push(Load {
      cycle_id: cycle.id,
      cycle_index: run.cycle,
      placements: run.trays.map(at => Placement {
        tray_id: request.trays[at].id,
        tray_index: at,
        shelf: 0,
        offset_mm: 0,
      }),
      grams: 0,
      is_tested: false,
      earliest_start: start,
      starts_at: start,
      start_reason: :another_load_follows,
      ends_at: free_at,
      ready_at: free_at + cycle.cooling_seconds + (test_time(cycle, trays) else 0),
    })
  }

  loads
}
