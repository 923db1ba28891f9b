// The terms and lemmas that only the proofs of schedule.stet need.

part of schedule

spec fn are_runnable(job: Job, machine: Machine, queue: [Run]) -> Bool {
  every run in queue { run.batch.is_runnable(machine, job.request.trays) }
}

// Whether the slots of the first `count` runs are up to date.
spec fn are_timed(job: Job, machine: Machine, queue: [Run], count: Int) -> Bool {
  count <= queue.size and every at in 0..count {
    is_slot_for(job, machine, queue[at].batch, free_time(job, machine, queue, at), queue[at].slot)
  }
}

// Of a slot's cost, the proofs only need to know whether it breaks a promise.
spec fn is_slot_for(job: Job, machine: Machine, batch: Batch, free_at: Int, slot: Slot) -> Bool {
  rules.is_first_chance(machine.downtime, free_at, run_seconds(machine, batch), slot.start)
    and slot.end == slot.start + run_seconds(machine, batch)
    and slot.cost.broken_promises >= 0
    and (slot.cost.broken_promises == 0)
      == is_soon_enough(job, batch, ready_time(machine, batch, slot.start))
}

spec fn free_time(job: Job, machine: Machine, queue: [Run], at: Int) -> Int {
  if queue.get(at - 1) is some(run) { run.slot.end } else { max(job.request.now, machine.free_at) }
}

// Dropping the empty runs doesn't move those that come before the first of them.
proof fn keeps_prefix(queue: [Run], count: Int) {
  require 0 <= count <= queue.size
  require every run in queue[..count] { not run.batch.placements.is_empty() }

  spec kept = queue.filter(run => not run.batch.placements.is_empty())
  claim count <= kept.size and identical(kept[..count], queue[..count])

  prove identical(queue, queue[..count] + queue[count..])
  filter_all(queue[..count], run => not run.batch.placements.is_empty())
  filter_join(queue[..count], queue[count..], run => not run.batch.placements.is_empty())
}
