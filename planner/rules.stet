// The rules of NOTES.md, in its order, as the claims use them. They share no code with the planner,
// so that one slip can't change both. Rules 9 and 12 are only tested, and so aren't here.

import ./plans { LateTray, Load, Obstacle, Outlook, Placement, Plan, Queue }
import ./request { Cycle, Downtime, Machine, Problem, Request, Tray }

// ## A whole plan, and each load in it

// Every rule that can be judged from one request and its plan. The others compare two plans.
pub spec fn are_kept_by(request: Request, planned: Plan) -> Bool {
  planned.queues.size == request.machines.size
    and (every at, queue in planned.queues {
      machine = request.machines[at]
      queue.machine_id == machine.id
        and take_turns(request, machine, queue.loads)
        and start_for_their_reasons(request, machine, queue.loads)
        and hold_harmlessly(request, machine, queue.loads)
        and keep_no_rush_waiting(request, machine, queue.loads)
        and every load in queue.loads {
          is_safe(request, machine, load) and has_its_trays(request, load)
        }
    })
    and places_every_tray(request, planned.queues)
    and reports_lateness(request, planned.queues, planned.late)
    and names_obstacles(request, planned.late)
    and leave_none_behind(request, planned.queues, planned.late)
}

// Rules 1 to 4, for one load, which isn't empty.
pub spec fn is_safe(request: Request, machine: Machine, load: Load) -> Bool {
  cycle = machine.cycles.get(load.cycle_index) else return false
  cycle.id == load.cycle_id
    and not load.placements.is_empty()
    and is_approved(request.trays, cycle, load.placements)
    and are_marked(request.trays, load.placements)
    and is_within_limits(request.trays, machine, cycle, load.placements)
    and load.grams == weight(request.trays, load.placements)
    and is_timed_in_full(request.trays, cycle, load)
    and waits_harmlessly(request, load)
    and beats_downtime(request, machine, load)
}

// Each place says whether its tray is still expected.
pub spec fn are_marked(trays: [Tray], placements: [Placement]) -> Bool {
  every place in placements {
    trays.get(place.tray_index) is some(tray) and place.is_expected == tray.is_expected
  }
}

// ## Rule 1. Approved cycle

// Each placement names a real tray, which lists the cycle and can get any test it needs.
pub spec fn is_approved(trays: [Tray], cycle: Cycle, placements: [Placement]) -> Bool {
  every place in placements {
    trays.get(place.tray_index) is some(tray)
      and tray.id == place.tray_id
      and tray.cycles.has(cycle.id)
      and (not tray.needs_test or cycle.test is not :unavailable)
  }
}

// ## Rule 2. Limits

// The weights are within limits, and each tray is inside its shelf and clear of the others.
pub spec fn is_within_limits(
  trays: [Tray],
  machine: Machine,
  cycle: Cycle,
  placements: [Placement],
) -> Bool {
  weight(trays, placements) <= cycle.max_grams
    and (every at, shelf in machine.shelves { weight_on(trays, placements, at) <= shelf.max_grams })
    and (every place in placements { is_inside_shelf(trays, machine, place) })
    and (every at, right in placements {
      every left in placements[..at] {
        if left.shelf == right.shelf { right_edge(trays, left) <= right.offset_mm }
      }
    })
}

pub spec fn is_inside_shelf(trays: [Tray], machine: Machine, place: Placement) -> Bool {
  shelf = machine.shelves.get(place.shelf) else return false
  0 <= place.offset_mm
    and right_edge(trays, place) <= shelf.space.width_mm
    and suits_shelf(trays, machine, place)
}

pub spec fn suits_shelf(trays: [Tray], machine: Machine, place: Placement) -> Bool {
  tray = trays.get(place.tray_index) else return false
  shelf = machine.shelves.get(place.shelf) else return false
  tray.space.depth_mm <= shelf.space.depth_mm
    and tray.space.height_mm <= shelf.space.height_mm
    and (tray.level is not :bottom_shelf or place.shelf == 0)
    and (tray.level is not :top_shelf or place.shelf + 1 == machine.shelves.size)
}

pub spec fn right_edge(trays: [Tray], place: Placement) -> Int {
  tray = trays.get(place.tray_index) else return 0
  place.offset_mm + tray.space.width_mm
}

pub spec fn weight(trays: [Tray], placements: [Placement]) -> Int {
  placements.sum(place => grams_of(trays, place))
}

pub spec fn weight_on(trays: [Tray], placements: [Placement], shelf: Int) -> Int {
  placements.sum(place => if place.shelf == shelf { grams_of(trays, place) } else { 0 })
}

pub spec fn grams_of(trays: [Tray], place: Placement) -> Int {
  tray = trays.get(place.tray_index) else return 0
  tray.grams
}

pub spec fn width(trays: [Tray], placements: [Placement]) -> Int {
  placements.sum(place => right_edge(trays, place) - place.offset_mm)
}

pub spec fn width_on(trays: [Tray], placements: [Placement], shelf: Int) -> Int {
  placements.sum(place => if place.shelf == shelf { width_of(trays, place) } else { 0 })
}

pub spec fn width_of(trays: [Tray], place: Placement) -> Int {
  tray = trays.get(place.tray_index) else return 0
  tray.space.width_mm
}

// ## Rule 3. Ready means ready

// The ready time allows for the run, the cooling and any test.
pub spec fn is_timed_in_full(trays: [Tray], cycle: Cycle, load: Load) -> Bool {
  is_asked_for = asks_for_test(trays, load.placements)
  load.ends_at == load.starts_at + cycle.run_seconds
    and load.ready_at == load.ends_at + cycle.cooling_seconds + test_seconds(cycle, is_asked_for)
    and load.is_tested == (is_asked_for or cycle.test is :every_load(_))
}

// How long a load's test takes.
pub spec fn test_seconds(cycle: Cycle, is_asked_for: Bool) -> Int {
  if cycle.test is :every_load(seconds) { return seconds }
  if is_asked_for and cycle.test is :on_request(seconds) { return seconds }
  0
}

pub spec fn asks_for_test(trays: [Tray], placements: [Placement]) -> Bool {
  any place in placements {
    trays.get(place.tray_index) is some(tray) and tray.needs_test
  }
}

// ## Rule 4. On time stays on time, through waits and holds (course.stet has the promises)

// A load that starts later than it could has every tray ready by its deadline, with the margin to
// spare, and starts within the wait limit.
pub spec fn waits_harmlessly(request: Request, load: Load) -> Bool {
  load.starts_at == load.earliest_start or every place in load.placements {
    request.trays.get(place.tray_index) is some(tray)
      and load.ready_at + request.policy.margin_seconds <= tray.deadline
      and load.starts_at <= tray.waiting_since + request.policy.max_wait_seconds
  }
}

// A load that waits still ends a margin before each downtime that it could have finished before.
pub spec fn beats_downtime(request: Request, machine: Machine, load: Load) -> Bool {
  load.starts_at == load.earliest_start or every period in machine.downtime {
    period.until <= load.earliest_start
      or load.ends_at + request.policy.margin_seconds <= period.from
  }
}

// A hold is a wait for each of the load's trays that could have gone sooner, and it ends by the
// wait limit of each packed tray behind it. `is_safe` covers any wait that follows the hold.
pub spec fn hold_harmlessly(request: Request, machine: Machine, loads: [Load]) -> Bool {
  every at in 0..loads.size { is_harmless_hold(request, machine, loads, at) }
}

pub spec fn is_harmless_hold(request: Request, machine: Machine, loads: [Load], at: Int) -> Bool {
  load = loads.get(at) else return false
  free_at = free_after(request, machine, loads[..at])
  if not is_held(machine, free_at, load) { return true }

  (every place in load.placements {
    request.trays.get(place.tray_index) is some(tray)
      and is_held_harmlessly(request, machine, free_at, load, tray)
  })
    and every behind in loads[at + 1..] {
      can_outwait(request, behind.placements, load.earliest_start)
    }
}

// Whether a machine that's free at `free_at` had room for the run before its earliest start.
pub spec fn is_held(machine: Machine, free_at: Int, load: Load) -> Bool {
  not is_first_chance(machine.downtime, free_at, load.ends_at - load.starts_at, load.earliest_start)
}

pub spec fn is_held_harmlessly(
  request: Request,
  machine: Machine,
  free_at: Int,
  load: Load,
  tray: Tray,
) -> Bool {
  margin = request.policy.margin_seconds
  every chance in max(free_at, tray.waiting_since)..load.earliest_start {
    if avoids(machine.downtime, chance, chance + load.ends_at - load.starts_at) {
      not is_rush(tray)
        and load.ready_at + margin <= tray.deadline
        and load.earliest_start <= tray.waiting_since + request.policy.max_wait_seconds
        and every period in machine.downtime {
          period.until <= chance or earliest_end(load) + margin <= period.from
        }
    }
  }
}

pub spec fn can_outwait(request: Request, placements: [Placement], hold_end: Int) -> Bool {
  every place in placements {
    request.trays.get(place.tray_index) is some(tray)
      and (tray.is_expected or hold_end <= tray.waiting_since + request.policy.max_wait_seconds)
  }
}

// ## Rule 5. Machines are really free

// A machine's loads follow one another. One that waits ends a margin before the next could start,
// so it holds none up.
pub spec fn take_turns(request: Request, machine: Machine, loads: [Load]) -> Bool {
  every at, load in loads {
    takes_turn(request, machine, free_after(request, machine, loads[..at]), load)
      and clears(request, load, loads.get(at + 1))
  }
}

pub spec fn clears(request: Request, load: Load, next: Load?) -> Bool {
  behind = next else return true
  load.starts_at == load.earliest_start
    or load.ends_at + request.policy.margin_seconds <= behind.earliest_start
}

// The load starts once the machine is free and its trays should be packed, and misses the downtime.
// `earliest_start` is truly the first chance, so no wait can hide from rule 4.
pub spec fn takes_turn(request: Request, machine: Machine, free_at: Int, load: Load) -> Bool {
  from = max(free_at, expected_at(request.trays, load.placements))
  is_first_chance(machine.downtime, from, load.ends_at - load.starts_at, load.earliest_start)
    and load.starts_at >= load.earliest_start
    and avoids(machine.downtime, load.starts_at, load.ends_at)
}

// When the last of the expected trays should be packed, or 0 if there are none.
pub spec fn expected_at(trays: [Tray], placements: [Placement]) -> Int {
  claim result >= 0
  claim every place in placements {
    if trays.get(place.tray_index) is some(tray) and tray.is_expected {
      tray.waiting_since <= result
    }
  }

  claim result == 0 or any place in placements {
    trays.get(place.tray_index) is some(tray) and tray.is_expected and tray.waiting_since == result
  }

  last = placements.last() else return 0
  before = expected_at(trays, placements[..placements.size - 1])
  tray = trays.get(last.tray_index) else return before
  if tray.is_expected { max(before, tray.waiting_since) } else { before }
}

// When the machine would be done with these loads, if none of them waited for more trays.
pub spec fn free_after(request: Request, machine: Machine, loads: [Load]) -> Int {
  if loads.last() is some(load) { earliest_end(load) } else { max(request.now, machine.free_at) }
}

pub spec fn earliest_end(load: Load) -> Int { load.earliest_start + load.ends_at - load.starts_at }

// Whether `start` is the first time, at or after `from`, that leaves room for a whole run.
pub spec fn is_first_chance(downtime: [Downtime], from: Int, run: Int, start: Int) -> Bool {
  start >= from
    and avoids(downtime, start, start + run)
    and every time in from..start { not avoids(downtime, time, time + run) }
}

// Whether a run from `start` to `end` misses all of a machine's downtime.
pub spec fn avoids(downtime: [Downtime], start: Int, end: Int) -> Bool {
  every period in downtime { end <= period.from or period.until <= start }
}

// ## Rule 6. No tray is forgotten

// Each tray is in exactly one load, unless it can't be planned. One that's overdue is in none.
pub spec fn places_every_tray(request: Request, queues: [Queue]) -> Bool {
  every at, tray in request.trays {
    (times_placed(queues, at) == 1 and not is_overdue(request, tray))
      or (times_placed(queues, at) == 0 and cannot_be_planned(request, tray))
  }
}

pub spec fn cannot_be_planned(request: Request, tray: Tray) -> Bool {
  is_overdue(request, tray) or fits_nowhere(request.machines, tray)
}

pub spec fn is_overdue(request: Request, tray: Tray) -> Bool {
  tray.is_expected and tray.waiting_since <= request.now
}

// A tray in no load is on the late list as unplanned. A tray in a load is on it just if the load is
// ready after its deadline, and then with that time.
pub spec fn reports_lateness(request: Request, queues: [Queue], late: [LateTray]) -> Bool {
  (every entry in late {
    request.trays.get(entry.tray_index) is some(tray)
      and tray.id == entry.tray_id
      and (entry.outlook is :unplanned(_)) == (times_placed(queues, entry.tray_index) == 0)
  })
    and (every at in 1..late.size { late[at - 1].tray_index < late[at].tray_index })
    and (every at in 0..request.trays.size { times_placed(queues, at) > 0 or is_listed(late, at) })
    and every queue in queues {
      every load in queue.loads {
        every place in load.placements {
          is_reported(request, late, place.tray_index, load.ready_at)
        }
      }
    }
}

pub spec fn is_reported(request: Request, late: [LateTray], index: Int, ready_at: Int) -> Bool {
  tray = request.trays.get(index) else return false
  is_listed(late, index) == (ready_at > tray.deadline) and every entry in late {
    if entry.tray_index == index { entry.outlook is :ready_at(time) and time == ready_at }
  }
}

pub spec fn is_listed(late: [LateTray], index: Int) -> Bool {
  any entry in late { entry.tray_index == index }
}

pub spec fn times_placed(queues: [Queue], index: Int) -> Int {
  queues.sum(queue => times_in(queue.loads, index))
}

pub spec fn times_in(loads: [Load], index: Int) -> Int {
  loads.sum(load => load.placements.count(place => place.tray_index == index))
}

pub spec fn fits_nowhere(machines: [Machine], tray: Tray) -> Bool {
  every machine in machines {
    every cycle in machine.cycles {
      every shelf in 0..machine.shelves.size { not fits_alone(machine, cycle, shelf, tray) }
    }
  }
}

pub spec fn fits_alone(machine: Machine, cycle: Cycle, at: Int, tray: Tray) -> Bool {
  shelf = machine.shelves.get(at) else return false
  tray.cycles.has(cycle.id)
    and (not tray.needs_test or cycle.test is not :unavailable)
    and tray.grams <= min(cycle.max_grams, shelf.max_grams)
    and tray.space.width_mm <= shelf.space.width_mm
    and tray.space.depth_mm <= shelf.space.depth_mm
    and tray.space.height_mm <= shelf.space.height_mm
    and (tray.level is not :bottom_shelf or at == 0)
    and (tray.level is not :top_shelf or at + 1 == machine.shelves.size)
}

// Each unplanned tray is told what stops it.
pub spec fn names_obstacles(request: Request, late: [LateTray]) -> Bool {
  every entry in late {
    if entry.outlook is :unplanned(obstacle) {
      request.trays.get(entry.tray_index) is some(tray) and is_obstacle(request, tray, obstacle)
    }
  }
}

// A tray is only called overdue if some machine could take it.
pub spec fn is_obstacle(request: Request, tray: Tray, obstacle: Obstacle) -> Bool {
  if fits_nowhere(request.machines, tray) {
    is_nearest_obstacle(request.machines, tray, obstacle)
  } else {
    obstacle is :overdue and is_overdue(request, tray)
  }
}

// Some cycle lets the tray get as far as that obstacle, and none lets it get further.
pub spec fn is_nearest_obstacle(machines: [Machine], tray: Tray, obstacle: Obstacle) -> Bool {
  (every machine in machines {
    every cycle in machine.cycles { Int(first_obstacle(cycle, tray)) <= Int(obstacle) }
  })
    and (obstacle is :no_machine_runs_its_cycles or any machine in machines {
      any cycle in machine.cycles { first_obstacle(cycle, tray) == obstacle }
    })
}

// For a tray that's known to fit nowhere.
pub spec fn first_obstacle(cycle: Cycle, tray: Tray) -> Obstacle {
  if not tray.cycles.has(cycle.id) { return :no_machine_runs_its_cycles }
  if tray.needs_test and cycle.test is :unavailable { return :test_unavailable }
  if tray.grams > cycle.max_grams { return :too_heavy }
  :no_shelf_suits_it
}

// ## Rule 7. Trays are really there

// A load starts once all its trays should be packed, and if that's now, they are.
pub spec fn has_its_trays(request: Request, load: Load) -> Bool {
  every place in load.placements {
    request.trays.get(place.tray_index) is some(tray)
      and tray.waiting_since <= load.starts_at
      and (load.starts_at > request.now or not tray.is_expected)
  }
}

pub spec fn has_none_overdue(request: Request, load: Load) -> Bool {
  every place in load.placements {
    request.trays.get(place.tray_index) is some(tray) and not is_overdue(request, tray)
  }
}

// ## Rule 8. Announcing is harmless

pub spec fn without_expected(request: Request) -> Request {
  Request { ..request, trays: request.trays.filter(tray => not tray.is_expected) }
}

// What a late list says of the packed trays.
pub spec fn packed_lateness(request: Request, late: [LateTray]) -> [(Int, Outlook)] {
  late
    .filter(entry => request.trays.get(entry.tray_index) is some(tray) and not tray.is_expected)
    .map(entry => (entry.tray_id, entry.outlook))
}

// When each of these trays that's a rush tray is ready, if it's in a load.
pub spec fn rush_times(trays: [Tray], queues: [Queue]) -> [Int?] {
  trays.filter(tray => is_rush(tray)).map(tray => ready_time(queues, tray.id))
}

pub spec fn ready_time(queues: [Queue], id: Int) -> Int? {
  loads = queues.flat_map(queue => queue.loads)
  load = try loads.first_where(load => load.placements.any(place => place.tray_id == id))
  load.ready_at
}

// Each packed tray has the margin to spare, or is ready no later than in `unannounced`.
pub spec fn put_packed_first(request: Request, queues: [Queue], unannounced: [Queue]) -> Bool {
  every queue in queues {
    every load in queue.loads {
      every place in load.placements {
        request.trays.get(place.tray_index) is some(tray)
          and (tray.is_expected
            or load.ready_at + request.policy.margin_seconds <= tray.deadline
            or is_ready_no_sooner(unannounced, tray.id, load.ready_at))
      }
    }
  }
}

pub spec fn is_ready_no_sooner(queues: [Queue], id: Int, time: Int) -> Bool {
  any queue in queues {
    any load in queue.loads {
      load.ready_at >= time and any place in load.placements { place.tray_id == id }
    }
  }
}

// ## Rule 10. Rush doesn't wait

// A load with a rush tray starts at its machine's first chance after the loads ahead of it, so it
// neither waits nor is held. The load right ahead doesn't wait either.
pub spec fn keep_no_rush_waiting(request: Request, machine: Machine, loads: [Load]) -> Bool {
  every at, load in loads {
    if has_rush(request.trays, load.placements) {
      free_at = if loads.get(at - 1) is some(ahead) {
        ahead.ends_at
      } else {
        max(request.now, machine.free_at)
      }

      is_first_chance(machine.downtime, free_at, load.ends_at - load.starts_at, load.starts_at)
    }
  }
}

pub spec fn has_rush(trays: [Tray], placements: [Placement]) -> Bool {
  any place in placements { trays.get(place.tray_index) is some(tray) and is_rush(tray) }
}

pub spec fn is_rush(tray: Tray) -> Bool { tray.is_rush and not tray.is_expected }

// ## Rule 11. No tray is left behind

// No late, packed tray would be ready sooner in a load of its own after a machine's last.
pub spec fn leave_none_behind(request: Request, queues: [Queue], late: [LateTray]) -> Bool {
  every at, machine in request.machines {
    queues.get(at) is some(queue)
      and has_none_sooner(request, machine, free_after(request, machine, queue.loads), late)
  }
}

pub spec fn has_none_sooner(
  request: Request,
  machine: Machine,
  free_at: Int,
  late: [LateTray],
) -> Bool {
  every entry in late {
    if entry.outlook is :ready_at(time)
        and request.trays.get(entry.tray_index) is some(tray)
        and not tray.is_expected {
      every cycle in machine.cycles { not is_sooner_alone(machine, cycle, free_at, tray, time) }
    }
  }
}

pub spec fn is_sooner_alone(
  machine: Machine,
  cycle: Cycle,
  free_at: Int,
  tray: Tray,
  ready_at: Int,
) -> Bool {
  lead = cycle.run_seconds + cycle.cooling_seconds + test_seconds(cycle, tray.needs_test)
  (any shelf in 0..machine.shelves.size { fits_alone(machine, cycle, shelf, tray) })
    and any start in free_at..ready_at - lead {
      avoids(machine.downtime, start, start + cycle.run_seconds)
    }
}

// ## When a load starts, and why, as README.md gives it

pub spec fn start_for_their_reasons(request: Request, machine: Machine, loads: [Load]) -> Bool {
  every at, load in loads {
    starts_for_its_reason(request, machine, load, loads.get(at + 1))
  }
}

// A load may only wait if it has no rush tray, isn't full, and is last or the next is held. It then
// waits until the limit that its reason names, and `is_safe` and `take_turns` keep it from waiting
// past any.
pub spec fn starts_for_its_reason(
  request: Request,
  machine: Machine,
  load: Load,
  next: Load?,
) -> Bool {
  cycle = machine.cycles.get(load.cycle_index) else return false
  if has_rush(request.trays, load.placements) {
    return load.start_reason is :rush and load.starts_at == load.earliest_start
  }

  if is_full(request.trays, machine, cycle, load.placements, request.policy.full_percent) {
    return load.start_reason is :load_is_full and load.starts_at == load.earliest_start
  }

  if next is some(behind) and not is_held(machine, earliest_end(load), behind) {
    return load.start_reason is :another_load_follows and load.starts_at == load.earliest_start
  }

  margin = request.policy.margin_seconds
  match load.start_reason {
    :deadline => any place in load.placements {
      request.trays.get(place.tray_index) is some(tray) and load.ready_at + margin >= tray.deadline
    }
    :wait_limit => any place in load.placements {
      request.trays.get(place.tray_index) is some(tray)
        and load.starts_at >= tray.waiting_since + request.policy.max_wait_seconds
    }
    :downtime => any period in machine.downtime {
      load.ends_at <= period.from <= load.ends_at + margin
    }
    :another_load_follows => next is some(behind) and load.ends_at + margin >= behind.earliest_start
    :load_is_full | :rush => false
  }
}

// Whether the trays have the policy's share of the shelves' width, or of the weight that the cycle
// or the shelves allow.
pub spec fn is_full(
  trays: [Tray],
  machine: Machine,
  cycle: Cycle,
  placements: [Placement],
  percent: Int,
) -> Bool {
  shelf_grams = machine.shelves.sum(shelf => Int(shelf.max_grams))
  shelf_width = machine.shelves.sum(shelf => Int(shelf.space.width_mm))
  100 * weight(trays, placements) >= percent * cycle.max_grams
    or 100 * weight(trays, placements) >= percent * shelf_grams
    or 100 * width(trays, placements) >= percent * shelf_width
}

// ## Which requests are refused, as README.md gives it

// The requests that have to get a plan.
pub spec fn is_well_formed(request: Request) -> Bool {
  are_distinct(request.trays.map(tray => tray.id))
    and are_distinct(request.machines.map(machine => machine.id))
    and (every tray in request.trays { tray.is_expected or tray.waiting_since <= request.now })
    and every machine in request.machines { are_distinct(machine.cycles.map(cycle => cycle.id)) }
}

// The tray or machine that a refusal names has that fault.
pub spec fn is_at_fault(request: Request, problem: Problem) -> Bool {
  match problem {
    :duplicate_tray(id) => is_repeated(request.trays.map(tray => tray.id), id)
    :duplicate_machine(id) => is_repeated(request.machines.map(machine => machine.id), id)
    :tray_from_future(id) => any tray in request.trays {
      tray.id == id and not tray.is_expected and tray.waiting_since > request.now
    }
    :machine_repeats_cycle(id) => any machine in request.machines {
      machine.id == id and not are_distinct(machine.cycles.map(cycle => cycle.id))
    }
  }
}

pub spec fn is_repeated(ids: [Int], id: Int) -> Bool {
  any at, later in ids { later == id and ids[..at].has(id) }
}

pub spec fn are_distinct(ids: [Int]) -> Bool {
  every at, id in ids { not ids[..at].has(id) }
}
