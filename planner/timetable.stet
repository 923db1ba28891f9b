// Turns a machine's runs into the loads that the caller sees. Every time is worked out afresh, so
// none rests on the search's bookkeeping.

import ./holding { is_held }
import ./packing { Batch }
import ./plans { Load, Queue }
import ./promises { run_seconds }
import ./request { Machine, Request }
import ./rules
import ./schedule { Run, are_loads_of }
import ./timing { first_start, turnaround }
import ./waiting { Behind, choose_start }

pub fn queue_for(request: Request, machine: Machine, runs: [Run]) -> Queue {
  proved require every run in runs { run.batch.is_runnable(machine, request.trays) }
  claim result.machine_id == machine.id
  claim are_loads_of(runs, result.loads)
  claim every load in result.loads { rules.is_safe(request, machine, load) }
  claim rules.take_turns(request, machine, result.loads)
  claim rules.start_for_their_reasons(request, machine, result.loads)
  claim every load in result.loads {
    load.starts_at >= max(request.now, rules.expected_at(request.trays, load.placements))
  }

  earliest = earliest_starts(request, machine, runs)
  var loads = List<Load>()
  for at, run in runs {
    invariant loads.size == at and every done, load in loads {
      is_load_for(
        request,
        machine,
        runs[done].batch,
        earliest[done],
        what_follows(machine, runs, earliest, done),
        load,
      )
    }

    loads.push(
      load_for(request, machine, run.batch, earliest[at], what_follows(machine, runs, earliest, at))
    )
  }

  prove every at, load in loads {
    describes(what_follows(machine, runs, earliest, at), machine, load, loads.get(at + 1))
  }

  prove every at, load in loads { is_timed_for(request, machine, load, loads.get(at + 1)) }

  Queue { machine_id: machine.id, loads }
}

// Says what follows the run at position `at`. `earliest` has each run's earliest start.
fn what_follows(machine: Machine, runs: [Run], earliest: [Int], at: Size) -> Behind {
  next = runs.get(at + 1) else return :nothing
  free_at = earliest[at] + machine.cycles[runs[at].batch.cycle].run_seconds
  is_next_held = is_held(machine, machine.cycles[next.batch.cycle], free_at, earliest[at + 1])
  if is_next_held { :held_load(earliest[at + 1]) } else { :ready_load }
}

// Returns when each run would start, if none waited for more trays.
fn earliest_starts(request: Request, machine: Machine, runs: [Run]) -> List<Int> {
  claim result.size == runs.size and are_first_chances(request, machine, runs, result)
  claim every start in result { start >= request.now }

  var starts = List<Int>(), free_at: Int = max(request.now, machine.free_at)
  for at, run in runs {
    invariant starts.size == at and are_first_chances(request, machine, runs, starts)
    invariant free_at == free_for(request, machine, runs, starts, at)

    start = first_start(machine, run.batch, free_at)
    starts.push(start)
    free_at = start + machine.cycles[run.batch.cycle].run_seconds
  }

  starts
}

spec fn are_first_chances(request: Request, machine: Machine, runs: [Run], starts: [Int]) -> Bool {
  starts.size <= runs.size and every at, start in starts {
    from = max(free_for(request, machine, runs, starts, at), runs[at].batch.expected_at)
    rules.is_first_chance(machine.downtime, from, run_seconds(machine, runs[at].batch), start)
  }
}

// When the machine is done with the runs before position `at`, if they have those starts.
spec fn free_for(request: Request, machine: Machine, runs: [Run], starts: [Int], at: Int) -> Int {
  if starts.get(at - 1) is some(start) and runs.get(at - 1) is some(run) {
    start + run_seconds(machine, run.batch)
  } else {
    max(request.now, machine.free_at)
  }
}

fn load_for(
  request: Request,
  machine: Machine,
  batch: Batch,
  earliest: Int,
  behind: Behind,
) -> Load {
  proved require batch.is_runnable(machine, request.trays)
  proved require rules.avoids(machine.downtime, earliest, earliest + run_seconds(machine, batch))
  claim is_load_for(request, machine, batch, earliest, behind, result)

  cycle = machine.cycles[batch.cycle]
  start = choose_start(request, machine, batch, earliest, behind)
  Load {
    cycle_id: cycle.id,
    cycle_index: batch.cycle,
    placements: batch.placements,
    grams: batch.grams,
    is_tested: batch.needs_test or cycle.test is :every_load(_),
    earliest_start: earliest,
    starts_at: start.time,
    start_reason: start.reason,
    ends_at: start.time + cycle.run_seconds,
    ready_at: start.time + turnaround(cycle, batch.needs_test),
  }
}

spec fn describes(behind: Behind, machine: Machine, load: Load, next: Load?) -> Bool {
  follower = next else return behind is :nothing
  if rules.is_held(machine, rules.earliest_end(load), follower) {
    behind is :held_load(its_start) and its_start == follower.earliest_start
  } else {
    behind is :ready_load
  }
}

spec fn is_timed_for(request: Request, machine: Machine, load: Load, next: Load?) -> Bool {
  rules.starts_for_its_reason(request, machine, load, next) and rules.clears(request, load, next)
}

spec fn is_load_for(
  request: Request,
  machine: Machine,
  batch: Batch,
  earliest: Int,
  behind: Behind,
  load: Load,
) -> Bool {
  load.cycle_index == batch.cycle
    and identical(load.placements, batch.placements)
    and rules.is_safe(request, machine, load)
    and load.earliest_start == earliest
    and load.starts_at >= earliest
    and rules.avoids(machine.downtime, load.starts_at, load.ends_at)
    and every next: Load? {
      if describes(behind, machine, load, next) { is_timed_for(request, machine, load, next) }
    }
}
