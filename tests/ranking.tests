// Compares the search's running costs, and its shortcuts, with working everything out each time.

import random
import ../planner/cost { Cost }
import ../planner/job { Job }
import ../planner/packing { Batch }
import ../planner/request { Request }
import ../planner/schedule { Schedule }
import ./helpers/model { PlainRun, timed }
import ./helpers/random_departments { random_request, rush_some }

// What README.md says that the planner prefers, in its order. Lower is better.
type Rank = (Int, Int, Int, Int, Int, Int, Int, Int, Int, Int)

test "a tray goes to the best place that there is, and the cost is always true" {
  var rng = random.new(each(0..100)), request = random_request(edit rng, 14, 2)

  // A deadline that's missed by a second has to count.
  for edit tray in request.trays { tray.deadline += rng.between(-1, 1) }

  if each(false, true) { rush_some(edit rng, edit request) }

  was_on_time = request.trays.map(_ => rng.chance(0.5))
  var job = Job(request)
  for at, edit stakes in job.stakes {
    if not was_on_time[at] { continue }

    stakes.was_on_time = true
    if rng.chance(0.6) {
      stakes.cutoff = Int(request.trays[at].deadline)
    } else {
      stakes.is_stranded = at % 2 == 0
    }
  }

  var schedule = Schedule(job), placed = Set<Int>()
  for _ in 0..40 {
    tray = rng.below(request.trays.size)
    if job.routes[tray].is_empty() { continue }

    if placed.swap_remove(tray) {
      schedule.remove(job, [tray])
    } else {
      best = every_way_to_add(job, schedule, tray).map(queues => rank(job, queues)).min()
      schedule.insert(job, tray, job.routes[tray])
      placed.add(tray)
      expect best == rank(job, plain(schedule))
    }

    expect as_rank(schedule.cost()) == rank(job, plain(schedule))
  }
}

fn plain(schedule: Schedule) -> List<List<PlainRun>> {
  schedule.queues.map(queue => queue.map(run => plain_run(run.batch)))
}

fn plain_run(batch: Batch) -> PlainRun {
  PlainRun { cycle: batch.cycle, trays: batch.placements.map(place => place.tray_index) }
}

fn as_rank(cost: Cost) -> Rank {
  (
    cost.missed_cutoffs,
    cost.late_rush_trays,
    Int(cost.rush_total),
    cost.late_stranded_trays,
    cost.newly_late,
    cost.late_trays,
    Int(cost.late_seconds),
    cost.tight_trays,
    cost.loads,
    Int(cost.ready_total),
  )
}

fn every_way_to_add(job: Job, schedule: Schedule, tray: Size) -> List<List<List<PlainRun>>> {
  var ways = List<List<List<PlainRun>>>()
  for route in job.routes[tray] {
    machine = job.request.machines[route.machine]
    queue = schedule.queues[route.machine]
    for at in 0..=queue.size {
      var alone = plain(schedule)
      alone[route.machine].insert(at, PlainRun { cycle: route.cycle, trays: [tray] })
      ways.push(alone)
    }

    for at, run in queue {
      has_room = run.batch.shelf_for(machine, job.request.trays[tray]) is not none
      if run.batch.cycle != route.cycle or not has_room { continue }

      var joined = plain(schedule)
      joined[route.machine][at].trays.push(tray)
      ways.push(joined)
    }
  }

  ways
}

fn rank(job: Job, queues: [List<PlainRun>]) -> Rank {
  ready = ready_by_index(job.request, queues)
  overdue = ready.map((tray, time) => (tray, time - job.request.trays[tray].deadline))
  late = overdue.filter(((_, seconds)) => seconds > 0)
  (
    ready.count((tray, time) => job.stakes[tray].cutoff is some(cutoff) and time > cutoff),
    late.count(((tray, _)) => job.request.trays[tray].is_rush),
    ready.map((tray, time) => if job.request.trays[tray].is_rush { time } else { 0 }).sum(),
    late.count(((tray, _)) => job.stakes[tray].is_stranded),
    late.count(((tray, _)) => job.stakes[tray].was_on_time),
    late.size,
    late.sum(((_, seconds)) => seconds),
    overdue.count(((_, seconds)) => -seconds < job.request.policy.margin_seconds),
    queues.sum(queue => queue.size),
    ready.values().sum(),
  )
}

// When each tray is ready, if every run starts as soon as it can.
fn ready_by_index(request: Request, queues: [List<PlainRun>]) -> Map<Int, Int> {
  var ready = Map<Int, Int>()
  for at, machine in request.machines {
    for load in timed(request, machine, queues[at]) {
      for place in load.placements { ready[place.tray_index] = load.ready_at }
    }
  }

  ready
}
