// Terms for proving that a promised tray stays on time (rule 4). The proof is about a search whose
// starting plan is the previous plan without the trays that have changed (changes.stet).

import ./course
import ./job { Job }
import ./packing { Batch }
import ./plans { LateTray, Load, Placement, Plan, Queue }
import ./request { Downtime, Machine, Request, Tray, end_of_time }
import ./rules

pub spec fn run_seconds(machine: Machine, batch: Batch) -> Int {
  cycle = machine.cycles.get(batch.cycle) else return 0
  cycle.run_seconds
}

pub spec fn ready_time(machine: Machine, batch: Batch, start: Int) -> Int {
  cycle = machine.cycles.get(batch.cycle) else return start
  start + cycle.run_seconds + cycle.cooling_seconds + rules.test_seconds(cycle, batch.needs_test)
}

pub spec fn misses_cutoff(job: Job, tray: Int, ready_at: Int) -> Bool {
  job.stakes.get(tray) is some(stakes) and stakes.cutoff is some(time) and ready_at > time
}

pub spec fn has_no_cutoff(job: Job, tray: Int) -> Bool {
  job.stakes.get(tray) is some(stakes) and stakes.cutoff is none
}

pub spec fn is_soon_enough(job: Job, batch: Batch, ready_at: Int) -> Bool {
  every place in batch.placements { not misses_cutoff(job, place.tray_index, ready_at) }
}

pub spec fn first_chance(downtime: [Downtime], from: Int, run: Int) -> Int {
  decreases max(end_of_time - from, 0)
  claim rules.is_first_chance(downtime, from, run, result)

  if rules.avoids(downtime, from, from + run) {
    from
  } else {
    first_chance(downtime, from + 1, run)
  }
}

// When a machine that's free at `free_at` could start the batch.
pub spec fn start_time(machine: Machine, batch: Batch, free_at: Int) -> Int {
  first_chance(machine.downtime, max(free_at, batch.expected_at), run_seconds(machine, batch))
}

// When a machine would be done with these batches, if it ran each as soon as it could.
pub spec fn done_at(request: Request, machine: Machine, batches: [Batch]) -> Int {
  last = batches.last() else return max(request.now, machine.free_at)
  free_at = done_at(request, machine, batches[..batches.size - 1])
  start_time(machine, last, free_at) + run_seconds(machine, last)
}

// Whether the batches keep their promises, if a machine runs each as soon as it can.
pub spec fn keep_in_turn(job: Job, machine: Machine, batches: [Batch]) -> Bool {
  every at, batch in batches {
    free_at = done_at(job.request, machine, batches[..at])
    start = start_time(machine, batch, free_at)
    is_soon_enough(job, batch, ready_time(machine, batch, start))
  }
}

pub spec fn carry(batches: [Batch], tray: Int) -> Bool {
  any batch in batches {
    any place in batch.placements { place.tray_index == tray }
  }
}

// Whether the job's cutoffs are just the deadlines of the trays that the plan has on time.
pub spec fn promises_match(job: Job, starting_plan: Plan) -> Bool {
  job.stakes.size == job.request.trays.size and every at, tray in job.request.trays {
    match job.stakes[at].cutoff {
      some(time) => course.is_on_time(starting_plan, tray.id) and time == tray.deadline
      none => not course.is_on_time(starting_plan, tray.id)
    }
  }
}

pub spec fn is_all_packed(job: Job) -> Bool {
  not job.has_expected and every tray in job.request.trays { not tray.is_expected }
}

// The case in which every promise is proved to be kept.
pub spec fn is_followed(job: Job, starting_plan: Plan) -> Bool {
  rules.is_well_formed(job.request)
    and is_all_packed(job)
    and promises_match(job, starting_plan)
    and course.is_on_course(job.request, starting_plan)
}

// Whether each tray is ready by its cutoff, or else has the margin to spare and isn't rush.
pub spec fn are_in_time(job: Job, loads: [Load]) -> Bool {
  every load in loads {
    every place in load.placements {
      not misses_cutoff(job, place.tray_index, load.ready_at)
        or (job.request.trays.get(place.tray_index) is some(tray)
          and not rules.is_rush(tray)
          and load.ready_at + job.request.policy.margin_seconds <= tray.deadline)
    }
  }
}

// A promised tray fits where it was planned, so it's in a load, and that load is soon enough.
pub proof fn none_is_listed_late(job: Job, starting_plan: Plan, queues: [Queue], late: [LateTray]) {
  require is_followed(job, starting_plan)
    and every queue in queues { are_in_time(job, queue.loads) }
  require rules.places_every_tray(job.request, queues)
    and rules.reports_lateness(job.request, queues, late)
  claim every entry in late { not course.is_on_time(starting_plan, entry.tray_id) }

  prove every entry in late { not course.is_on_time(starting_plan, entry.tray_id) } by {
    if course.is_on_time(starting_plan, entry.tray_id) {
      fits_somewhere(job.request, starting_plan, entry.tray_index)
      is_in_a_load(queues, entry.tray_index)
    }
  }
}

proof fn fits_somewhere(request: Request, starting_plan: Plan, tray: Int) {
  require rules.is_well_formed(request) and course.is_on_course(request, starting_plan)
  require 0 <= tray < request.trays.size
    and course.is_on_time(starting_plan, request.trays[tray].id)
  claim not rules.fits_nowhere(request.machines, request.trays[tray])

  spec id = request.trays[tray].id
  prove every queue in starting_plan.queues {
    every load in queue.loads {
      if course.holds(load.placements, id) {
        not rules.fits_nowhere(request.machines, request.trays[tray])
      }
    }
  } by {
    course.is_still_waiting(request, load.placements, tray)
    spec left = course.still_waiting(request, load.placements)
    prove every machine in request.machines {
      every cycle in machine.cycles {
        every at, place in left {
          delay = course.time_behind(request, machine, queue.loads)
          if course.can_run(request, starting_plan, machine, cycle, load, delay)
              and place.tray_index == tray {
            rules.fits_alone(machine, cycle, place.shelf, request.trays[tray])
          }
        }
      }
    } by {
      weighs_no_more(request.trays, left, at)
    }
  }
}

proof fn weighs_no_more(trays: [Tray], placements: [Placement], at: Int) {
  require 0 <= at < placements.size
  claim rules.grams_of(trays, placements[at]) <= rules.weight(trays, placements)
  claim rules.grams_of(trays, placements[at])
    <= rules.weight_on(trays, placements, placements[at].shelf)
  claim rules.width_of(trays, placements[at])
    <= rules.width_on(trays, placements, placements[at].shelf)
}

proof fn is_in_a_load(queues: [Queue], tray: Int) {
  require rules.times_placed(queues, tray) > 0
  claim any queue in queues {
    any load in queue.loads {
      any place in load.placements { place.tray_index == tray }
    }
  }
}
