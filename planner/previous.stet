// Carries the last plan over into the next. A load waits because its trays will still be on time,
// and that only stays true if later plans don't give their place away.

import ./packing { Batch }
import ./plans { Plan }
import ./request { Request }

// Says for each tray whether the previous plan had it ready in time.
pub fn promised_trays(request: Request, previous: Plan) -> List<Bool> {
  var ids = Set<Int>()
  for queue in previous.queues {
    for load in queue.loads {
      for place in load.placements { ids.add(place.tray_id) }
    }
  }

  for late in previous.late { _ = ids.swap_remove(late.tray_id) }
  request.trays.map(tray => ids.has(tray.id))
}

// Returns the previous plan's batches for each machine, with the trays that are still waiting and
// still allowed there. It goes by ids, since the request's lists may have been reordered, and it
// packs each tray again, since a tray or a machine may have changed.
pub fn surviving_batches(request: Request, previous: Plan) -> List<List<Batch>> {
  claim result.size == request.machines.size
  claim every at, batches in result {
    every batch in batches { batch.is_runnable(request.machines[at], request.trays) }
  }

  var unplaced = Map<Int, Size>()
  for index, tray in request.trays { unplaced[tray.id] = index }

  var queues = List.filled(request.machines.size, List<Batch>())
  for at, machine in request.machines {
    queue = previous.queues.first_where(queue => queue.machine_id == machine.id) else continue
    for load in queue.loads {
      cycle = machine.cycles.find_where(cycle => cycle.id == load.cycle_id) else continue
      var batch = Batch(machine, cycle)
      for place in load.placements {
        tray = unplaced.get(place.tray_id) else continue
        if batch.add(machine, request.trays, tray, place.shelf) {
          _ = unplaced.swap_remove(place.tray_id)
        }
      }

      if not batch.placements.is_empty() { queues[at].push(batch) }
    }
  }

  queues
}
