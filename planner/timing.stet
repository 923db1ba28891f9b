// When a run can start, and when its load is ready.

import ./packing { Batch }
import ./request { Cycle, Downtime, Machine, Seconds, Tray }
import ./rules

// Returns the first time, at or after `from`, when a whole run fits between a machine's downtimes.
pub fn earliest_start(downtime: [Downtime], from: Int, run: Seconds) -> Int {
  claim rules.is_first_chance(downtime, from, run, result)

  var start = from
  loop {
    // Every start that has been skipped runs into some downtime.
    invariant every time in from..start { not rules.avoids(downtime, time, time + run) }

    clash = downtime.first_where(period => start < period.until and period.from < start + run)
      else return start

    start = clash.until
  }
}

// Returns the first time that a machine which is free at `free_at` has all of the batch's trays,
// and room to run it.
pub fn first_start(machine: Machine, batch: Batch, free_at: Int) -> Int {
  run = machine.cycles[batch.cycle].run_seconds
  earliest_start(machine.downtime, max(free_at, batch.expected_at), run)
}

// Returns when a tray would be ready in a load of its own, on a machine that's free at `free_at`.
pub fn ready_alone(machine: Machine, cycle: Cycle, tray: Tray, free_at: Int) -> Int {
  from = if tray.is_expected { max(free_at, tray.waiting_since) } else { free_at }
  earliest_start(machine.downtime, from, cycle.run_seconds) + turnaround(cycle, tray.needs_test)
}

// Returns the time from a load's start until it's ready. `needs_test` says whether any of its trays
// asks for a test.
pub fn turnaround(cycle: Cycle, needs_test: Bool) -> Int {
  claim result == cycle.run_seconds + cycle.cooling_seconds + rules.test_seconds(cycle, needs_test)

  testing = match cycle.test {
    :every_load(seconds) => seconds
    :on_request(seconds) => if needs_test { seconds } else { 0 }
    :unavailable => 0
  }

  cycle.run_seconds + cycle.cooling_seconds + testing
}
