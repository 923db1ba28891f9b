// Turns a machine's runs into the loads that the caller sees. Every time is worked out afresh, so
// none rests on the search's bookkeeping.

import ./plans { Load, Queue }
import ./request { Machine, Request }
import ./schedule { Run }
import ./timing { earliest_start, turnaround }

pub fn queue_for(request: Request, machine: Machine, runs: [Run]) -> Queue {
  var loads = List<Load>(), free_at: Int = max(request.now, machine.free_at)
  for run in runs {
    batch = run.batch
    cycle = machine.cycles[batch.cycle]
    starts_at = earliest_start(machine.downtime, free_at, cycle.run_seconds)
    free_at = starts_at + cycle.run_seconds
    loads.push(Load {
      cycle_id: cycle.id,
      cycle_index: batch.cycle,
      placements: batch.placements,
      grams: batch.grams,
      is_tested: batch.needs_test or cycle.test is :every_load(_),
      starts_at,
      ends_at: free_at,
      ready_at: starts_at + turnaround(cycle, batch.needs_test),
    })
  }

  Queue { machine_id: machine.id, loads }
}
