// Turns a machine's runs into the loads that the caller sees. Every time is worked out afresh, so
// none rests on the search's bookkeeping.

import ./holding { is_held }
import ./packing { Batch }
import ./plans { Load, Queue }
import ./request { Machine, Request }
import ./rules
import ./schedule { Run, are_loads_of }
import ./timing { first_start, turnaround }
import ./waiting { Behind, choose_start }

pub fn queue_for(request: Request, machine: Machine, runs: [Run]) -> Queue {
  proved require every run in runs { run.batch.is_runnable(machine, request.trays) }
  claim result.machine_id == machine.id
  claim are_loads_of(runs, result.loads)
  claim every load in result.loads { rules.is_safe(request, machine, load) }
  claim rules.take_turns(request, machine, result.loads)
  claim rules.start_for_their_reasons(request, machine, result.loads)

  earliest = earliest_starts(request, machine, runs)
  var loads = List<Load>()
  for at, run in runs {
    behind: Behind = if runs.get(at + 1) is some(next) {
      free_at = earliest[at] + machine.cycles[run.batch.cycle].run_seconds
      its_start = earliest[at + 1]
      is_next_held = is_held(machine, machine.cycles[next.batch.cycle], free_at, its_start)
      if is_next_held { :held_load(its_start) } else { :ready_load }
    } else {
      :nothing
    }

    loads.push(load_for(request, machine, run.batch, earliest[at], behind))
  }

  Queue { machine_id: machine.id, loads }
}

// Returns when each run would start, if none waited for more trays.
fn earliest_starts(request: Request, machine: Machine, runs: [Run]) -> List<Int> {
  var starts = List<Int>(), free_at: Int = max(request.now, machine.free_at)
  for run in runs {
    start = first_start(machine, run.batch, free_at)
    starts.push(start)
    free_at = start + machine.cycles[run.batch.cycle].run_seconds
  }

  starts
}

fn load_for(
  request: Request,
  machine: Machine,
  batch: Batch,
  earliest: Int,
  behind: Behind,
) -> Load {
  proved require batch.is_runnable(machine, request.trays)
  claim result.cycle_index == batch.cycle and identical(result.placements, batch.placements)
  claim rules.is_safe(request, machine, result)

  cycle = machine.cycles[batch.cycle]
  start = choose_start(request, machine, batch, earliest, behind)
  Load {
    cycle_id: cycle.id,
    cycle_index: batch.cycle,
    placements: batch.placements,
    grams: batch.grams,
    is_tested: batch.needs_test or cycle.test is :every_load(_),
    earliest_start: earliest,
    starts_at: start.time,
    start_reason: start.reason,
    ends_at: start.time + cycle.run_seconds,
    ready_at: start.time + turnaround(cycle, batch.needs_test),
  }
}
