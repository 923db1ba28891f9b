// Terms for proving that a tray that was on time stays on time. Such a tray is "promised".

import ./job { Job }
import ./packing { Batch }
import ./request { Downtime, Machine, end_of_time }
import ./rules

pub spec fn run_seconds(machine: Machine, batch: Batch) -> Int {
  cycle = machine.cycles.get(batch.cycle) else return 0
  cycle.run_seconds
}

pub spec fn ready_time(machine: Machine, batch: Batch, start: Int) -> Int {
  cycle = machine.cycles.get(batch.cycle) else return start
  start + cycle.run_seconds + cycle.cooling_seconds + rules.test_seconds(cycle, batch.needs_test)
}

// Whether being ready then is late for a promised tray.
pub spec fn breaks_promise(job: Job, tray: Int, ready_at: Int) -> Bool {
  job.is_promised.get(tray) == true
    and job.request.trays.get(tray) is some(promised)
    and ready_at > promised.deadline
}

pub spec fn is_soon_enough(job: Job, batch: Batch, ready_at: Int) -> Bool {
  every place in batch.placements { not breaks_promise(job, place.tray_index, ready_at) }
}

pub spec fn first_chance(downtime: [Downtime], from: Int, run: Int) -> Int {
  decreases max(end_of_time - from, 0)
  claim rules.is_first_chance(downtime, from, run, result)

  if rules.avoids(downtime, from, from + run) {
    from
  } else {
    first_chance(downtime, from + 1, run)
  }
}
