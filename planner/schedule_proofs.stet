// The terms and lemmas that only the proofs of schedule.stet need.

part of schedule

spec fn are_runnable(job: Job, machine: Machine, queue: [Run]) -> Bool {
  every run in queue { run.batch.is_runnable(machine, job.request.trays) }
}

// Whether the slots of the first `count` runs are up to date.
spec fn are_timed(job: Job, machine: Machine, queue: [Run], count: Int) -> Bool {
  count <= queue.size and every at in 0..count {
    is_slot_for(job, machine, queue[at].batch, free_time(job, machine, queue, at), queue[at].slot)
  }
}

// Of a slot's cost, the proofs only need to know whether it misses a cutoff.
spec fn is_slot_for(job: Job, machine: Machine, batch: Batch, free_at: Int, slot: Slot) -> Bool {
  rules.is_first_chance(
    machine.downtime,
    max(free_at, batch.expected_at),
    run_seconds(machine, batch),
    slot.start,
  )
    and slot.end == slot.start + run_seconds(machine, batch)
    and slot.cost.missed_cutoffs >= 0
    and (slot.cost.missed_cutoffs == 0)
      == is_soon_enough(job, batch, ready_time(machine, batch, slot.start))
}

spec fn free_time(job: Job, machine: Machine, queue: [Run], at: Int) -> Int {
  if queue.get(at - 1) is some(run) { run.slot.end } else { max(job.request.now, machine.free_at) }
}

// Dropping the empty runs doesn't move those that come before the first of them.
proof fn keeps_prefix(queue: [Run], count: Int) {
  require 0 <= count <= queue.size
  require every run in queue[..count] { not run.batch.placements.is_empty() }

  spec kept = queue.filter(run => not run.batch.placements.is_empty())
  claim count <= kept.size and identical(kept[..count], queue[..count])
}

spec fn meet_cutoffs(runs: [Run]) -> Bool {
  every run in runs { run.slot.cost.missed_cutoffs == 0 }
}

// Whether the runs would meet their cutoffs, if they were timed again from `free_at`.
spec fn could_keep(job: Job, machine: Machine, runs: [Run], free_at: Int) -> Bool {
  run = runs.first() else return true
  start = start_time(machine, run.batch, free_at)
  is_soon_enough(job, run.batch, ready_time(machine, run.batch, start))
    and could_keep(job, machine, runs[1..], start + run_seconds(machine, run.batch))
}

// Runs that meet their cutoffs still do if the machine is free in time for the first of them.
proof fn sooner_is_harmless(job: Job, machine: Machine, queue: [Run], at: Int, free_at: Int) {
  require are_timed(job, machine, queue, queue.size) and meet_cutoffs(queue)
  require 0 <= at <= queue.size and (at == queue.size or free_at <= queue[at].slot.start)
  decreases queue.size - at
  claim could_keep(job, machine, queue[at..], free_at)

  if at < queue.size {
    run = run_seconds(machine, queue[at].batch)
    start = start_time(machine, queue[at].batch, free_at)
    sooner_is_harmless(job, machine, queue, at + 1, start + run)
  }
}

// Whether the best spot so far only claims to miss no cutoff if that's true.
spec fn Schedule.is_honest(self, job: Job, tray: Int, best: Spot?) -> Bool {
  spot = best else return true
  spot.added.missed_cutoffs > 0
    or (spot.added.missed_cutoffs == 0 and @is_harmless(job, tray, spot))
}

// Whether the trays that are already placed would meet their cutoffs, with this one in that spot.
spec fn Schedule.is_harmless(self, job: Job, tray: Int, spot: Spot) -> Bool {
  machine = job.request.machines.get(spot.route.machine) else return false
  cycle = machine.cycles.get(spot.route.cycle) else return false
  queue = @queues.get(spot.route.machine) else return false
  if spot.is_new_run {
    start = first_chance(
      machine.downtime,
      max(free_time(job, machine, queue, spot.at), 0),
      cycle.run_seconds,
    )
    return spot.at <= queue.size
      and could_keep(job, machine, queue[spot.at..], start + cycle.run_seconds)
  }

  run = queue.get(spot.at) else return false
  joiner = job.request.trays.get(tray) else return false
  testing = rules.test_seconds(cycle, run.batch.needs_test or joiner.needs_test)
  run.batch.cycle == spot.route.cycle
    and is_soon_enough(job, run.batch, run.slot.end + cycle.cooling_seconds + testing)
}

// The case in which an insertion is proved to miss no cutoff.
spec fn Schedule.takes_newcomer(self, job: Job, tray: Int) -> Bool {
  @is_sound(job) and @meets_cutoffs() and is_all_packed(job) and has_no_cutoff(job, tray)
}

spec fn misses_none(best: Spot?) -> Bool { best is some(spot) and spot.added.missed_cutoffs <= 0 }

pub spec fn are_loads_of(runs: [Run], loads: [Load]) -> Bool {
  loads.size == runs.size and every at, load in loads {
    load.cycle_index == runs[at].batch.cycle
      and identical(load.placements, runs[at].batch.placements)
  }
}

// The loads that are made from a machine's runs are in time if the runs are. Each starts when its
// run does, or else waits, and then all of its trays have their margin and none is rush.
pub proof fn loads_are_in_time(job: Job, schedule: Schedule, at: Int, loads: [Load]) {
  require schedule.is_sound(job) and 0 <= at < schedule.queues.size

  spec machine = job.request.machines[at]
  spec runs = schedule.queues[at]

  require are_loads_of(runs, loads) and rules.take_turns(job.request, machine, loads)
  require every load in loads { rules.is_safe(job.request, machine, load) }
  require rules.start_for_their_reasons(job.request, machine, loads)

  claim if schedule.meets_cutoffs() { are_in_time(job, loads) }

  prove every next, load in loads { load.earliest_start == runs[next].slot.start } by {
    starts_with_its_run(job, machine, runs, loads, next)
  }
}

proof fn starts_with_its_run(job: Job, machine: Machine, runs: [Run], loads: [Load], at: Int) {
  require are_runnable(job, machine, runs)
  require are_timed(job, machine, runs, runs.size) and 0 <= at < runs.size
  require are_loads_of(runs, loads) and rules.take_turns(job.request, machine, loads)
  require every load in loads { rules.is_safe(job.request, machine, load) }
  claim loads[at].earliest_start == runs[at].slot.start

  if at > 0 { starts_with_its_run(job, machine, runs, loads, at - 1) }
}
