// What rule 4 means by "while staff follow the plan". As in rules.stet, none of this is shared with
// the planner. Each request here has only the trays that are packed.

import ./plans { Load, Placement, Plan, Queue }
import ./request { Cycle, Machine, Request, Tray }
import ./rules

// Whether the plan has a tray with that id, and doesn't list it as late.
pub spec fn is_on_time(plan: Plan, id: Int) -> Bool {
  (any queue in plan.queues { any_holds(queue.loads, id) })
    and every entry in plan.late { entry.tray_id != id }
}

// The plan without the trays that have changed since it was made.
pub spec fn unchanged_part(request: Request, plan: Plan) -> Plan {
  Plan { ..plan, queues: plan.queues.map(queue => unchanged_queue(request, plan, queue)) }
}

pub spec fn unchanged_queue(request: Request, plan: Plan, queue: Queue) -> Queue {
  Queue {
    ..queue,
    loads: queue.loads.map(load => unchanged_load(request, plan, queue.machine_id, load)),
  }
}

// If the rest of a load no longer fits, each tray that was still expected has changed too.
pub spec fn unchanged_load(request: Request, plan: Plan, machine_id: Int, load: Load) -> Load {
  placements = load.placements.filter(place => not has_changed(request, plan, load, place))
  if is_outgrown(request, machine_id, load.cycle_id, placements) {
    Load { ..load, placements: placements.filter(place => not place.is_expected) }
  } else {
    Load { ..load, placements }
  }
}

pub spec fn is_outgrown(
  request: Request,
  machine_id: Int,
  cycle_id: Int,
  placements: [Placement],
) -> Bool {
  request.machines.first_where(machine => machine.id == machine_id) is some(machine)
    and machine.cycles.first_where(cycle => cycle.id == cycle_id) is some(cycle)
    and not fit_as_planned(request.trays, machine, cycle, still_waiting(request, placements))
}

// Whether the trays could keep rules 1 and 2 on those shelves, with any offsets.
pub spec fn fit_as_planned(
  trays: [Tray],
  machine: Machine,
  cycle: Cycle,
  placements: [Placement],
) -> Bool {
  rules.is_approved(trays, cycle, placements)
    and rules.weight(trays, placements) <= cycle.max_grams
    and (every place in placements { rules.suits_shelf(trays, machine, place) })
    and every at, shelf in machine.shelves {
      rules.weight_on(trays, placements, at) <= shelf.max_grams
        and rules.width_on(trays, placements, at) <= shelf.space.width_mm
    }
}

// Whether a tray now needs another cycle or a test, is due before a load that was in time for it,
// or was expected and has missed its load's start.
pub spec fn has_changed(request: Request, plan: Plan, load: Load, place: Placement) -> Bool {
  id = place.tray_id
  index_of(request, id) is some(at)
    and request.trays.get(at) is some(tray)
    and (not tray.cycles.has(load.cycle_id)
      or (tray.needs_test and not load.is_tested)
      or (place.is_expected and tray.waiting_since > load.starts_at)
      or (tray.deadline < load.ready_at and every entry in plan.late { entry.tray_id != id }))
}

// Whether each load of the plan that still has a tray waiting could run as it was planned,
// or else as much later as its machine is behind.
// The request may have any new trays and machines, lack any of the old trays, and be in any order.
pub spec fn is_on_course(request: Request, plan: Plan) -> Bool {
  has_no_repeats(plan) and every queue in plan.queues {
    (every load in queue.loads { still_waiting(request, load.placements).is_empty() })
      or any machine in request.machines {
        machine.id == queue.machine_id and can_run_in_turn(request, plan, machine, queue.loads)
      }
  }
}

pub spec fn can_run_in_turn(request: Request, plan: Plan, machine: Machine, loads: [Load]) -> Bool {
  delay = time_behind(request, machine, loads)
  every at, load in loads {
    still_waiting(request, load.placements).is_empty()
      or ((every earlier in loads[..at] { earlier.ends_at <= load.starts_at })
        and any cycle in machine.cycles {
          cycle.id == load.cycle_id and can_run(request, plan, machine, cycle, load, delay)
        })
  }
}

// How much later than planned the machine can start the first load that still has a tray waiting.
pub spec fn time_behind(request: Request, machine: Machine, loads: [Load]) -> Int {
  claim result >= 0
  claim every load in loads {
    still_waiting(request, load.placements).is_empty()
      or load.starts_at + result >= max(request.now, machine.free_at)
  }

  last = loads.last() else return 0
  before = time_behind(request, machine, loads[..loads.size - 1])
  if still_waiting(request, last.placements).is_empty() { return before }
  max(before, max(request.now, machine.free_at) - last.starts_at)
}

// What's left of the load still keeps rules 1 and 2. After the delay, it would miss the downtime,
// and be ready in time for the trays that it was in time for.
pub spec fn can_run(
  request: Request,
  plan: Plan,
  machine: Machine,
  cycle: Cycle,
  load: Load,
  delay: Int,
) -> Bool {
  left = still_waiting(request, load.placements)
  testing = rules.test_seconds(cycle, rules.asks_for_test(request.trays, left))
  fit_as_planned(request.trays, machine, cycle, left)
    and load.ends_at == load.starts_at + cycle.run_seconds
    and rules.avoids(machine.downtime, load.starts_at + delay, load.ends_at + delay)
    and every place in left {
      if is_on_time(plan, place.tray_id) and request.trays.get(place.tray_index) is some(tray) {
        load.ends_at + delay + cycle.cooling_seconds + testing <= tray.deadline
      }
    }
}

// The placements of the trays that are in this request, with their indexes in it.
pub spec fn still_waiting(request: Request, placements: [Placement]) -> [Placement] {
  last = placements.last() else return []
  before = still_waiting(request, placements[..placements.size - 1])
  tray_index = index_of(request, last.tray_id) else return before
  before + [Placement { ..last, tray_index }]
}

pub spec fn index_of(request: Request, id: Int) -> Size? {
  request.trays.find_where(tray => tray.id == id)
}

// No machine or tray is in the plan twice.
pub spec fn has_no_repeats(plan: Plan) -> Bool {
  (every queue in plan.queues { repeats_no_tray(queue.loads) }) and every at, queue in plan.queues {
    every other_at, other in plan.queues {
      other_at == at
        or (other.machine_id != queue.machine_id and every load in queue.loads {
          every place in load.placements { not any_holds(other.loads, place.tray_id) }
        })
    }
  }
}

pub spec fn repeats_no_tray(loads: [Load]) -> Bool {
  every at, load in loads {
    every next, place in load.placements {
      not holds(load.placements[..next], place.tray_id)
        and not any_holds(loads[..at], place.tray_id)
    }
  }
}

pub spec fn any_holds(loads: [Load], id: Int) -> Bool {
  any load in loads { holds(load.placements, id) }
}

pub spec fn holds(placements: [Placement], id: Int) -> Bool {
  any place in placements { place.tray_id == id }
}

pub proof fn is_still_waiting(request: Request, placements: [Placement], tray: Int) {
  require rules.is_well_formed(request) and 0 <= tray < request.trays.size
  require holds(placements, request.trays[tray].id)
  claim any place in still_waiting(request, placements) { place.tray_index == tray }

  rest = placements[..placements.size - 1]
  if placements[rest.size].tray_id != request.trays[tray].id {
    is_still_waiting(request, rest, tray)
  }
}
