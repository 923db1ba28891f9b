// Finds the trays that have changed since the last plan. If one of them kept the promise that its
// old load carried, it could claim the place of a tray that hasn't changed.

import ./carrying { indexes_by_id, part_weighs_less, waiting_grows }
import ./course
import ./packing { Batch }
import ./plans { Load, Placement, Plan, Queue }
import ./request { Machine, Request, Tray }
import ./rules

// Returns the previous plan without each tray that its load no longer serves. The request has only
// the trays that are packed.
pub fn without_changed_trays(request: Request, previous: Plan) -> Plan {
  spec is_valid = rules.is_well_formed(request)
  claim if is_valid { identical(result, course.unchanged_part(request, previous)) }

  indexes = indexes_by_id(request)
  late = Set.of(previous.late.map(entry => entry.tray_id))
  var queues = List<Queue>()
  for at, queue in previous.queues {
    invariant if is_valid {
      identical(
        queues,
        previous.queues[..at].map(done => course.unchanged_queue(request, previous, done)),
      )
    }

    var loads = List<Load>()
    for next, load in queue.loads {
      invariant if is_valid {
        identical(
          loads,
          queue.loads[..next].map(
            done => course.unchanged_load(request, previous, queue.machine_id, done)
          ),
        )
      }

      var placements = List<Placement>()
      for seen, place in load.placements {
        invariant if is_valid {
          identical(
            placements,
            load.placements[..seen].filter(
              done => not course.has_changed(request, previous, load, done)
            ),
          )
        }

        if indexes.get(place.tray_id) is some(index) {
          tray = request.trays[index]
          if not tray.cycles.has(load.cycle_id) { continue }
          if tray.needs_test and not load.is_tested { continue }
          if load.ready_at > tray.deadline and not late.has(tray.id) { continue }
          if place.is_expected and tray.waiting_since > load.starts_at { continue }
        }

        placements.push(place)
      }

      // A plan has no weights or sizes, so the blame falls on every tray that was only an estimate.
      if placements.any(place => place.is_expected)
          and is_outgrown(request, queue.machine_id, load.cycle_id, placements, indexes) {
        placements.retain(place => not place.is_expected)
      }

      prove if is_valid {
        identical(
          placements,
          course.unchanged_load(request, previous, queue.machine_id, load).placements,
        )
      }

      loads.push(Load { ..load, placements })
    }

    queues.push(Queue { ..queue, loads })
  }

  Plan { ..previous, queues }
}

// Whether the trays that are in the request no longer fit on their shelves. A machine or a cycle
// that's gone isn't their doing.
fn is_outgrown(
  request: Request,
  machine_id: Int,
  cycle_id: Int,
  placements: [Placement],
  indexes: Map<Int, Size>,
) -> Bool {
  spec is_indexed = every id: Int { indexes.get(id) == course.index_of(request, id) }
  claim if is_indexed {
    result == course.is_outgrown(request, machine_id, cycle_id, placements)
  }

  machine = request.machines.first_where(machine => machine.id == machine_id) else return false
  cycle = machine.cycles.find_where(cycle => cycle.id == cycle_id) else return false

  var batch = Batch(machine, cycle)
  spec trays = request.trays
  spec left = course.still_waiting(request, placements)
  for at, place in placements {
    invariant batch.is_sound(machine, trays) and batch.cycle == cycle
    invariant if is_indexed {
      is_packed_as(batch, trays, machine, course.still_waiting(request, placements[..at]))
    }

    spec done = course.still_waiting(request, placements[..at])
    spec with_this = course.still_waiting(request, placements[..at + 1])
    prove identical(placements[..at + 1][..at], placements[..at])
    proof waiting_grows(request, placements, at + 1)
    prove identical(left[..with_this.size], with_this)
    proof part_weighs_less(trays, left, with_this.size, place.shelf)
    tray = indexes.get(place.tray_id) else continue
    prove if is_indexed {
      identical(with_this, done + [Placement { ..place, tray_index: tray }])
    }

    prove if is_indexed {
      identical(left[done.size], Placement { ..place, tray_index: tray })
    }

    if not batch.add(machine, request.trays, tray, place.shelf) { return true }
  }

  prove identical(placements[..placements.size], placements)
  false
}

// Whether those trays fit, and the batch has the same totals.
spec fn is_packed_as(
  batch: Batch,
  trays: [Tray],
  machine: Machine,
  placements: [Placement],
) -> Bool {
  machine.cycles.get(batch.cycle) is some(cycle)
    and course.fit_as_planned(trays, machine, cycle, placements)
    and batch.grams == rules.weight(trays, placements)
    and every shelf in 0..machine.shelves.size {
      rules.weight_on(trays, batch.placements, shelf) == rules.weight_on(trays, placements, shelf)
        and rules.width_on(trays, batch.placements, shelf)
          == rules.width_on(trays, placements, shelf)
    }
}
