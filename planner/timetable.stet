// Turns a machine's runs into the loads that the caller sees. Every time is worked out afresh, so
// none rests on the search's bookkeeping.

import ./packing { Batch }
import ./plans { Load, Queue }
import ./request { Machine, Request }
import ./rules
import ./schedule { Run, are_loads_of }
import ./timing { first_start, turnaround }
import ./waiting { choose_start }

pub fn queue_for(request: Request, machine: Machine, runs: [Run]) -> Queue {
  proved require every run in runs { run.batch.is_runnable(machine, request.trays) }
  claim result.machine_id == machine.id
  claim are_loads_of(runs, result.loads)
  claim every load in result.loads { rules.is_safe(request, machine, load) }
  claim rules.take_turns(request, machine, result.loads)
  claim rules.start_for_their_reasons(request, machine, result.loads)

  var loads = List<Load>(), free_at: Int = max(request.now, machine.free_at)
  for at, run in runs {
    invariant loads.size == at and free_at == rules.free_after(request, machine, loads)
    invariant every done, load in loads {
      rules.starts_for_its_reason(request, machine, load, done == runs.size - 1)
    }

    load = load_for(request, machine, run.batch, free_at, is_last: at == runs.size - 1)
    free_at = load.ends_at
    loads.push(load)
  }

  Queue { machine_id: machine.id, loads }
}

fn load_for(request: Request, machine: Machine, batch: Batch, free_at: Int, is_last: Bool) -> Load {
  proved require batch.is_runnable(machine, request.trays)
  claim result.cycle_index == batch.cycle and identical(result.placements, batch.placements)
  claim rules.is_safe(request, machine, result)
  claim rules.takes_turn(request, machine, free_at, result)
  claim rules.starts_for_its_reason(request, machine, result, is_last)

  cycle = machine.cycles[batch.cycle]
  earliest = first_start(machine, batch, free_at)
  start = choose_start(request, machine, batch, earliest, is_last)
  Load {
    cycle_id: cycle.id,
    cycle_index: batch.cycle,
    placements: batch.placements,
    grams: batch.grams,
    is_tested: batch.needs_test or cycle.test is :every_load(_),
    earliest_start: earliest,
    starts_at: start.time,
    start_reason: start.reason,
    ends_at: start.time + cycle.run_seconds,
    ready_at: start.time + turnaround(cycle, batch.needs_test),
  }
}
