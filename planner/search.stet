// Looks for the schedule with the lowest cost. It carries over the loads of a starting plan,
// inserts the other trays by urgency with newcomers last, and then runs rounds. Each round takes a
// few trays out, and puts them back differently. This is the search for the packed trays, and
// expecting.stet uses the same rounds to add the expected ones.
//
// The starting plan may be the unchanged part of the previous plan, a rival (rivals.stet) or the
// plan of the packed trays. In planner/, `previous` is only ever the plan that the caller passed.

part expecting, rushing, settling, staying, stranded

import random { Rng }
import ./carrying { surviving_batches }
import ./cost { Cost }
import ./holding { are_holds_allowed }
import ./job { Job, lists_expected_trays, ready_by_id }
import ./packing { Batch }
import ./plans { Plan }
import ./precedence { leaves_fixed_trays_alone }
import ./promises { carry, done_at, has_no_cutoff, is_all_packed, is_followed, keep_in_turn }
import ./schedule { Run, Schedule }
import ./timetable { queue_for }

// Returns a schedule with every packed tray that some machine can take. No rule depends on the
// rounds, which only make it better, so tests lower `max_rounds` to see what holds without their
// luck.
pub fn best_schedule(job: Job, starting_plan: Plan, max_rounds: Int = Int.max_value()) -> Schedule {
  claim result.is_sound(job)
  claim if is_followed(job, starting_plan) { result.meets_cutoffs() }

  var best = first_schedule(job, starting_plan, max_rounds)
  improve_packed(job, edit best, max_rounds)
  best
}

fn first_schedule(job: Job, starting_plan: Plan, max_rounds: Int) -> Schedule {
  spec is_kept = is_followed(job, starting_plan)
  claim result.is_sound(job)
  claim if is_kept { result.meets_cutoffs() }

  survivors = surviving_batches(job, starting_plan)
  var schedule = carried_over(job, survivors)
  others = left_to_place(job, survivors)
  prove if is_kept {
    every tray in others { has_no_cutoff(job, tray) }
  }

  insert_all(job, edit schedule, others.filter(tray => not job.is_new[tray]))
  make_way(job, edit schedule, max_rounds)

  // Placing a newcomer makes no on-time tray late, but it can fill the room that would have saved
  // one. So if any are late, the search first does all that it would have done with no newcomers.
  newcomers = others.filter(tray => job.is_new[tray])
  if schedule.cost().newly_late > 0 and not newcomers.is_empty() {
    improve_packed(job, edit schedule, max_rounds)
  }

  insert_all(job, edit schedule, newcomers)
  schedule
}

// Returns a schedule of just what's left of a plan.
pub fn carried_schedule(job: Job, plan: Plan) -> Schedule {
  carried_over(job, surviving_batches(job, plan))
}

// Gives each machine its batches, in order.
fn carried_over(job: Job, survivors: [List<Batch>]) -> Schedule {
  proved require survivors.size == job.request.machines.size
  proved require every at, batches in survivors {
    every batch in batches {
      batch.is_runnable(job.request.machines[at], job.request.trays)
    }
  }

  spec is_kept = every at, batches in survivors {
    keep_in_turn(job, job.request.machines[at], batches)
  }

  claim result.is_sound(job)
  claim if is_kept { result.meets_cutoffs() }

  var schedule = Schedule(job)
  for machine, batches in survivors {
    invariant every at, queue in schedule.queues { at < machine or queue.is_empty() }
    invariant if is_kept { schedule.meets_cutoffs() }

    for next, batch in batches {
      invariant if is_kept { schedule.meets_cutoffs() }
      invariant schedule.free_at(job, machine)
        == done_at(job.request, job.request.machines[machine], batches[..next])

      schedule.append(job, machine, batch)
    }
  }

  schedule
}

fn insert_all(job: Job, edit schedule: Schedule, trays: [Size]) {
  proved require schedule.is_sound(job)
  spec is_kept = (old schedule).meets_cutoffs()
    and is_all_packed(job)
    and every tray in trays { has_no_cutoff(job, tray) }
  claim schedule.is_sound(job)
  claim if is_kept { schedule.meets_cutoffs() }

  for tray in trays { schedule.insert(job, tray, job.routes[tray]) }
}

// Rearranges the packed trays that are in the schedule. It depends on no others.
fn improve_packed(job: Job, edit schedule: Schedule, max_rounds: Int) {
  proved require schedule.is_sound(job)
  claim schedule.is_sound(job)
  claim if (old schedule).meets_cutoffs() { schedule.meets_cutoffs() }

  run_rounds(job, edit schedule, max_rounds)
  settle_packed(job, edit schedule)
}

fn run_rounds(job: Job, edit schedule: Schedule, max_rounds: Int) {
  proved require schedule.is_sound(job)
  claim schedule.is_sound(job)
  claim if (old schedule).meets_cutoffs() { schedule.meets_cutoffs() }

  var rng = random.new(0)  // The seed is fixed, so that a request always gets the same plan.
  for _ in 0..min(rounds_for(schedule.tray_count()), max_rounds) {
    invariant if (old schedule).meets_cutoffs() { schedule.meets_cutoffs() }

    trial = reshuffled(job, schedule, edit rng)
    if trial.cost() < schedule.cost()
        and is_allowed(job, trial)
        and not (job.refuses_time_trades and only_trades_time(job, schedule, trial)) {
      schedule = trial
    }
  }
}

// Whether the schedule keeps the rules on expected trays that its cost doesn't show.
fn is_allowed(job: Job, schedule: Schedule) -> Bool {
  proved require schedule.is_sound(job)

  (not job.has_expected or leaves_fixed_trays_alone(job, schedule)) and allows_holds(job, schedule)
}

// Putting a tray in keeps the limits on holds, but taking one out may not. The next run can be left
// held, or held for longer.
fn allows_holds(job: Job, schedule: Schedule) -> Bool {
  proved require schedule.is_sound(job)

  if not job.has_expected { return true }
  for at in 0..job.request.machines.size {
    if not allows_holds_on(job, schedule, at) { return false }
  }

  true
}

fn allows_holds_on(job: Job, schedule: Schedule, at: Size) -> Bool {
  proved require schedule.is_sound(job)

  machine = job.request.machines[at]
  are_holds_allowed(
    job.request,
    machine,
    queue_for(job.request, machine, schedule.queues[at]).loads,
  )
}

// Returns the trays that some machine can take and that are in none of the batches, by urgency.
fn left_to_place(job: Job, queues: [List<Batch>]) -> List<Size> {
  claim every tray in result {
    tray < job.request.trays.size and every batches in queues { not carry(batches, tray) }
  }

  placements = queues.flat_map(batches => batches.flat_map(batch => batch.placements))
  placed = Set.of(placements.map(place => place.tray_index))
  prove every batches in queues {
    every batch in batches {
      every place in batch.placements { placed.has(place.tray_index) }
    }
  }

  var others = List<Size>()
  for tray in 0..job.request.trays.size {
    if not placed.has(tray) and not job.routes[tray].is_empty() { others.push(tray) }
  }

  job.sort_by_urgency(edit others)
  others
}

// A round takes longer as the backlog grows, so a very large one gets fewer.
fn rounds_for(tray_count: Size) -> Int {
  if tray_count == 0 { 0 } else { min(100 * tray_count, 2_000_000 / tray_count) }
}

fn reshuffled(job: Job, schedule: Schedule, edit rng: Rng) -> Schedule {
  proved require schedule.is_sound(job)
  claim result.is_sound(job)

  moving = pick_trays(schedule, edit rng)
  var trial = schedule
  trial.remove(job, moving)
  put_back(job, edit trial, moving, edit rng)
  trial
}

// Inserts trays that were taken out.
fn put_back(job: Job, edit trial: Schedule, take moving: List<Size>, edit rng: Rng) {
  proved require trial.is_sound(job)
  claim trial.is_sound(job)

  put_in_some_order(job, edit moving, edit rng)

  // Left to itself, a tray never opens a run of a slower cycle, even one that others could share.
  is_first_forced = rng.below(2) == 0
  for at, tray in moving {
    routes = job.routes[tray]
    if at == 0 and is_first_forced {
      trial.insert(job, tray, [routes[rng.below(routes.size)]])
    } else {
      trial.insert(job, tray, routes)
    }
  }
}

fn put_in_some_order(job: Job, edit trays: [Size], edit rng: Rng) {
  rng.shuffle(edit trays)
  match rng.below(3) {
    0 => job.sort_by_urgency(edit trays)
    1 => trays.sort_by(tray => -job.request.trays[tray].space.width_mm)
    else => {}
  }
}

// Picks up to three runs, and all or some of the trays in each.
fn pick_trays(schedule: Schedule, edit rng: Rng) -> List<Size> {
  var runs = List<(Size, Size)>()
  for machine, queue in schedule.queues {
    for at in 0..queue.size { runs.push((machine, at)) }
  }

  var picked = List<Size>()
  for (machine, at) in rng.sample(runs, rng.between(1, 3)) {
    is_whole = rng.below(2) == 0
    for place in schedule.queues[machine][at].batch.placements {
      if is_whole or rng.below(3) == 0 { picked.push(place.tray_index) }
    }
  }

  picked
}
