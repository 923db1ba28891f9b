// The terms and lemmas that only the proofs of carrying.stet and changes.stet need.

part of carrying

// Whether each of these trays that's in the request is still to be placed.
spec fn awaits(request: Request, unplaced: Map<Int, Size>, placements: [Placement]) -> Bool {
  every place in placements {
    unplaced.get(place.tray_id) == index_of(request, place.tray_id)
  }
}

// Whether the two have the same trays on the same shelves.
spec fn is_same_layout(these: [Placement], those: [Placement]) -> Bool {
  these.size == those.size and every at, place in these {
    place.tray_index == those[at].tray_index and place.shelf == those[at].shelf
  }
}

pub proof fn waiting_grows(request: Request, placements: [Placement], count: Int) {
  require 0 <= count <= placements.size
  decreases placements.size - count
  claim still_waiting(request, placements[..count]).is_prefix_of(still_waiting(request, placements))

  if count < placements.size { waiting_grows(request, placements, count + 1) }
}

pub proof fn part_weighs_less(trays: [Tray], placements: [Placement], count: Int, shelf: Int) {
  require 0 <= count <= placements.size
  claim rules.weight(trays, placements[..count]) <= rules.weight(trays, placements)
  claim rules.weight_on(trays, placements[..count], shelf)
    <= rules.weight_on(trays, placements, shelf)
  claim rules.width_on(trays, placements[..count], shelf)
    <= rules.width_on(trays, placements, shelf)
}

spec fn awaits_all(request: Request, unplaced: Map<Int, Size>, loads: [Load]) -> Bool {
  every load in loads { awaits(request, unplaced, load.placements) }
}

// Whether the batches have every tray of these loads that's still waiting.
spec fn carry_all(request: Request, batches: [Batch], loads: [Load]) -> Bool {
  every load in loads {
    every place in still_waiting(request, load.placements) { carry(batches, place.tray_index) }
  }
}

// Whether the first `count` machines have all that the starting plan gave them.
spec fn are_carried(
  request: Request,
  starting_plan: Plan,
  queues: [List<Batch>],
  count: Int,
) -> Bool {
  queues.size == request.machines.size and every queue in starting_plan.queues {
    every at, machine in request.machines {
      if at < count and machine.id == queue.machine_id {
        carry_all(request, queues[at], queue.loads)
      }
    }
  }
}

// Whether none of the trays that it gave the later machines has been placed.
spec fn are_untouched(
  request: Request,
  starting_plan: Plan,
  unplaced: Map<Int, Size>,
  count: Int,
) -> Bool {
  every queue in starting_plan.queues {
    every at, machine in request.machines {
      if at >= count and machine.id == queue.machine_id {
        awaits_all(request, unplaced, queue.loads)
      }
    }
  }
}

proof fn carries_every_promise(job: Job, starting_plan: Plan, queues: [List<Batch>]) {
  require queues.size == job.request.machines.size
  require if is_followed(job, starting_plan) {
    are_carried(job.request, starting_plan, queues, queues.size)
  }

  claim if is_followed(job, starting_plan) {
    every tray, stakes in job.stakes {
      stakes.cutoff is none or any batches in queues { carry(batches, tray) }
    }
  }

  if is_followed(job, starting_plan) {
    prove every index, tray in job.request.trays {
      every queue in starting_plan.queues {
        every load in queue.loads {
          if holds(load.placements, tray.id) {
            any batches in queues { carry(batches, index) }
          }
        }
      }
    } by {
      course.is_still_waiting(job.request, load.placements, index)
    }
  }
}
