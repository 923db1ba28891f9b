// Carries a plan's loads over into the schedule that a search starts from. A load waits because its
// trays will still be on time, and that only stays true if later plans don't give their place away.

part carrying_proofs

import ./course { any_holds, holds, index_of, is_on_time, still_waiting }
import ./job { Job }
import ./packing { Batch }
import ./plans { Load, Placement, Plan }
import ./promises { carry, done_at, is_all_packed, is_followed, keep_in_turn, promises_match }
import ./request { Machine, Request, Tray }
import ./rules

// Says for each tray whether the plan had it ready in time.
pub fn on_time_trays(request: Request, plan: Plan) -> List<Bool> {
  claim result.size == request.trays.size
  claim every at, tray in request.trays { result[at] == is_on_time(plan, tray.id) }

  loads = plan.queues.flat_map(queue => queue.loads)
  planned = Set.of(loads.flat_map(load => load.placements.map(place => place.tray_id)))
  late = Set.of(plan.late.map(entry => entry.tray_id))
  request.trays.map(tray => planned.has(tray.id) and not late.has(tray.id))
}

// Returns the starting plan's batches for each machine, with the trays that are still waiting and
// still allowed there. It goes by ids, since the request's lists may have been reordered, and it
// packs each tray again, since a tray or a machine may have changed.
pub fn surviving_batches(job: Job, starting_plan: Plan) -> List<List<Batch>> {
  spec is_kept = is_followed(job, starting_plan)
  claim result.size == job.request.machines.size
  claim every at, batches in result {
    every batch in batches {
      batch.is_runnable(job.request.machines[at], job.request.trays)
    }
  }

  claim if is_kept {
    every at, batches in result { keep_in_turn(job, job.request.machines[at], batches) }
  }

  claim if is_kept {
    every tray, stakes in job.stakes {
      stakes.cutoff is none or any batches in result { carry(batches, tray) }
    }
  }

  request = job.request
  var unplaced = indexes_by_id(request)
  if job.has_expected {
    unplaced.retain((_, at) => not request.trays[at].is_overdue(request.now))
  }

  var queues = List.filled(request.machines.size, List<Batch>())
  for at, machine in request.machines {
    invariant queues.size == request.machines.size
    invariant every on, batches in queues { on < at or batches.is_empty() }
    invariant every on, batches in queues {
      every batch in batches { batch.is_runnable(request.machines[on], request.trays) }
    }

    invariant if is_kept {
      every on, batches in queues { keep_in_turn(job, request.machines[on], batches) }
    }

    invariant if is_kept { are_carried(request, starting_plan, queues, at) }
    invariant if is_kept { are_untouched(request, starting_plan, unplaced, at) }

    queue = starting_plan.queues.first_where(queue => queue.machine_id == machine.id) else continue
    prove if is_kept {
      every on, other in request.machines { on == at or other.id != machine.id }
    }

    prove if is_kept {
      course.can_run_in_turn(request, starting_plan, machine, queue.loads)
    }

    prove if is_kept {
      course.repeats_no_tray(queue.loads) and awaits_all(request, unplaced, queue.loads)
    }

    prove if is_kept { rules.are_distinct(machine.cycles.map(cycle => cycle.id)) }
    queues[at] =
      surviving_queue(job, machine, queue.loads, edit unplaced, proof_only(starting_plan))
  }

  proof carries_every_promise(job, starting_plan, queues)
  queues
}

pub fn indexes_by_id(request: Request) -> Map<Int, Size> {
  spec are_distinct = rules.are_distinct(request.trays.map(tray => tray.id))
  claim if are_distinct {
    every id: Int { result.get(id) == index_of(request, id) }
  }

  var indexes = Map<Int, Size>()
  for index, tray in request.trays {
    invariant if are_distinct {
      every id: Int {
        indexes.get(id)
          == if index_of(request, id) is some(at) and at < index {
            index_of(request, id)
          } else {
            none
          }
      }
    }

    indexes[tray.id] = index
  }

  indexes
}

// Does the same for one machine. The starting plan is only there for the claims.
fn surviving_queue(
  job: Job,
  machine: Machine,
  loads: [Load],
  edit unplaced: Map<Int, Size>,
  starting_plan: ProofOnly<Plan>,
) -> List<Batch> {
  spec request = job.request
  spec is_kept = promises_match(job, starting_plan)
    and is_all_packed(job)
    and rules.are_distinct(machine.cycles.map(cycle => cycle.id))
    and course.can_run_in_turn(request, starting_plan, machine, loads)
    and course.repeats_no_tray(loads)
    and awaits_all(request, old unplaced, loads)

  claim every batch in result { batch.is_runnable(machine, request.trays) }
  claim if is_kept {
    keep_in_turn(job, machine, result) and carry_all(request, result, loads)
  }

  claim every id: Int {
    any_holds(loads, id) or unplaced.get(id) == (old unplaced).get(id)
  }

  spec delay = course.time_behind(request, machine, loads)
  var batches = List<Batch>()
  for at, load in loads {
    invariant every id: Int {
      any_holds(loads[..at], id) or unplaced.get(id) == (old unplaced).get(id)
    }

    invariant if is_kept { keep_in_turn(job, machine, batches) }
    invariant if is_kept { carry_all(request, batches, loads[..at]) }
    invariant if is_kept {
      every next, later in loads {
        next < at
          or still_waiting(request, later.placements).is_empty()
          or done_at(request, machine, batches) <= later.starts_at + delay
      }
    }

    spec left = still_waiting(request, load.placements)
    cycle = machine.cycles.find_where(cycle => cycle.id == load.cycle_id) else continue
    prove if is_kept { awaits(request, unplaced, load.placements) }
    prove if is_kept and not left.is_empty() {
      course.can_run(request, starting_plan, machine, machine.cycles[cycle], load, delay)
    }

    batch = repacked(job.request, machine, cycle, load.placements, edit unplaced)
    if batch.placements.is_empty() { continue }

    batches.push(batch)
  }

  batches
}

// Puts the trays that are still unplaced back on their shelves, as far as the rules allow.
fn repacked(
  request: Request,
  machine: Machine,
  cycle: Size,
  placements: [Placement],
  edit unplaced: Map<Int, Size>,
) -> Batch {
  require cycle < machine.cycles.size
  spec trays = request.trays
  spec left = still_waiting(request, placements)
  spec still_fits = awaits(request, old unplaced, placements)
    and (every at, place in placements { not holds(placements[..at], place.tray_id) })
    and course.fit_as_planned(trays, machine, machine.cycles[cycle], left)

  claim result.is_sound(machine, trays) and result.cycle == cycle
  claim if still_fits { is_same_layout(result.placements, left) }
  claim if awaits(request, old unplaced, placements) and left.is_empty() {
    result.placements.is_empty()
  }

  claim every id: Int {
    holds(placements, id) or unplaced.get(id) == (old unplaced).get(id)
  }

  var batch = Batch(machine, cycle)
  for at, place in placements {
    invariant batch.is_sound(machine, trays) and batch.cycle == cycle
    invariant every id: Int {
      holds(placements[..at], id) or unplaced.get(id) == (old unplaced).get(id)
    }

    invariant if awaits(request, old unplaced, placements) and left.is_empty() {
      batch.placements.is_empty() and identical(unplaced, old unplaced)
    }

    invariant if still_fits {
      is_same_layout(batch.placements, still_waiting(request, placements[..at]))
    }

    invariant if still_fits {
      batch.grams == rules.weight(trays, still_waiting(request, placements[..at]))
    }

    invariant if still_fits {
      every shelf in 0..machine.shelves.size {
        rules.weight_on(trays, batch.placements, shelf)
          == rules.weight_on(trays, still_waiting(request, placements[..at]), shelf)
      }
    }

    invariant if still_fits {
      every shelf in 0..machine.shelves.size {
        rules.width_on(trays, batch.placements, shelf)
          == rules.width_on(trays, still_waiting(request, placements[..at]), shelf)
      }
    }

    spec done = still_waiting(request, placements[..at])
    spec with_this = still_waiting(request, placements[..at + 1])
    prove identical(placements[..at + 1][..at], placements[..at])
    proof waiting_grows(request, placements, at + 1)
    prove identical(left[..with_this.size], with_this)
    proof part_weighs_less(trays, left, with_this.size, place.shelf)
    prove if still_fits {
      unplaced.get(place.tray_id) == index_of(request, place.tray_id)
    }

    tray = unplaced.get(place.tray_id) else continue
    prove if still_fits {
      identical(with_this, done + [Placement { ..place, tray_index: tray }])
    }

    prove if still_fits {
      identical(left[done.size], Placement { ..place, tray_index: tray })
    }

    if batch.add(machine, request.trays, tray, place.shelf) {
      _ = unplaced.swap_remove(place.tray_id)
    } else {
      prove not still_fits
    }
  }

  prove identical(placements[..placements.size], placements)
  batch
}
