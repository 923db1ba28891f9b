// Turns a machine's runs into the loads that the caller sees. Every time is worked out afresh, so
// none rests on the search's bookkeeping.

import ./plans { Load, Queue }
import ./request { Machine, Request }
import ./schedule { Run }
import ./timing { earliest_start, turnaround }
import ./waiting { choose_start }

pub fn queue_for(request: Request, machine: Machine, runs: [Run]) -> Queue {
  var loads = List<Load>(), free_at: Int = max(request.now, machine.free_at)
  for at, run in runs {
    batch = run.batch
    cycle = machine.cycles[batch.cycle]
    earliest = earliest_start(machine.downtime, free_at, cycle.run_seconds)
    start = choose_start(request, machine, batch, earliest, is_last: at == runs.size - 1)
    free_at = start.time + cycle.run_seconds
    loads.push(Load {
      cycle_id: cycle.id,
      cycle_index: batch.cycle,
      placements: batch.placements,
      grams: batch.grams,
      is_tested: batch.needs_test or cycle.test is :every_load(_),
      earliest_start: earliest,
      starts_at: start.time,
      start_reason: start.reason,
      ends_at: free_at,
      ready_at: start.time + turnaround(cycle, batch.needs_test),
    })
  }

  Queue { machine_id: machine.id, loads }
}
