// Finds the trays that have changed since the last plan. If one of them kept the promise that its
// old load carried, it could claim the place of a tray that hasn't changed.

import ./course
import ./packing { Batch }
import ./plans { Load, Placement, Plan, Queue }
import ./previous { indexes_by_id }
import ./request { Request }
import ./rules

// Returns the previous plan without each tray that its load no longer serves. The request has only
// the trays that are packed.
pub fn without_changed_trays(request: Request, previous: Plan) -> Plan {
  spec is_valid = rules.is_well_formed(request)
  claim if is_valid { identical(result, course.unchanged_part(request, previous)) }

  indexes = indexes_by_id(request)
  late = Set.of(previous.late.map(entry => entry.tray_id))
  var queues = List<Queue>()
  for at, queue in previous.queues {
    invariant if is_valid {
      identical(
        queues,
        previous.queues[..at].map(done => course.unchanged_queue(request, previous, done)),
      )
    }

    var loads = List<Load>()
    for next, load in queue.loads {
      invariant if is_valid {
        identical(
          loads,
          queue.loads[..next].map(
            done => course.unchanged_load(request, previous, queue.machine_id, done)
          ),
        )
      }

      var placements = List<Placement>()
      for seen, place in load.placements {
        invariant if is_valid {
          identical(
            placements,
            load.placements[..seen].filter(
              done => not course.has_changed(request, previous, load, done)
            ),
          )
        }

        if indexes.get(place.tray_id) is some(index) {
          tray = request.trays[index]
          if not tray.cycles.has(load.cycle_id) { continue }
          if tray.needs_test and not load.is_tested { continue }
          if load.ready_at > tray.deadline and not late.has(tray.id) { continue }
          if place.is_expected and tray.waiting_since > load.starts_at { continue }
        }

        placements.push(place)
      }

      // A plan has no weights or sizes, so the blame falls on every tray that was only an estimate.
      if placements.any(place => place.is_expected)
          and is_outgrown(request, queue.machine_id, load.cycle_id, placements, indexes) {
        placements.retain(place => not place.is_expected)
      }

      loads.push(Load { ..load, placements })
    }

    queues.push(Queue { ..queue, loads })
  }

  Plan { ..previous, queues }
}

// Whether the trays that are in the request no longer fit on their shelves. A machine or a cycle
// that's gone isn't their doing.
fn is_outgrown(
  request: Request,
  machine_id: Int,
  cycle_id: Int,
  placements: [Placement],
  indexes: Map<Int, Size>,
) -> Bool {
  machine = request.machines.first_where(machine => machine.id == machine_id) else return false
  cycle = machine.cycles.find_where(cycle => cycle.id == cycle_id) else return false

  var batch = Batch(machine, cycle)
  for place in placements {
    tray = indexes.get(place.tray_id) else continue
    if not batch.add(machine, request.trays, tray, place.shelf) { return true }
  }

  false
}
