// Keeps trays where the previous plan had them. Staff load their carts from a plan, so only a
// better one, or a rule, may move a tray.

part of search

// Returns a schedule of a request that has only packed trays. `unchanged` is the previous plan
// without the trays that have changed.
pub fn packed_schedule(job: Job, previous: Plan, unchanged: Plan) -> Schedule {
  claim result.is_sound(job)
  claim if is_followed(job, unchanged) { result.meets_cutoffs() }

  found = best_schedule(job, unchanged)

  // The search gave each tray that has changed a new place. After a plan with expected trays, even
  // those keep their old ones if they can (rule 9).
  if lists_expected_trays(previous) {
    kept = unmoved(job, previous) else return found
    return kept_unless_beaten(job, kept, found)
  }

  // The search may have moved planned trays for a gain that moving only the new ones would give.
  if not has_arrivals(job, previous) { return found }
  kept = unmoved(job, unchanged) else return found

  // Settling is slow when many trays are late, so it's skipped if the fit is beaten already.
  if found.cost() < kept.cost() { found } else { kept_unless_beaten(job, kept, found) }
}

// Settles the schedule that keeps trays in their places, and returns it unless the other is better.
fn kept_unless_beaten(job: Job, take kept: Schedule, take found: Schedule) -> Schedule {
  proved require kept.is_sound(job) and found.is_sound(job)
  claim result.is_sound(job)
  claim if (old found).meets_cutoffs() { result.meets_cutoffs() }

  settle_packed(job, edit kept)
  if found.cost() < kept.cost() { found } else { kept }
}

// Whether there's a tray to place that was in none of the previous plan's loads.
fn has_arrivals(job: Job, previous: Plan) -> Bool {
  planned = ready_by_id(previous)
  for at, tray in job.request.trays {
    if not planned.has(tray.id) and not job.routes[at].is_empty() { return true }
  }

  false
}

// Returns what's left of a plan, with the other trays fitted in, or none if nothing is
// left. It may miss a cutoff, or break the limits on a hold.
fn unmoved(job: Job, starting_plan: Plan) -> Schedule? {
  claim if result is some(schedule) { schedule.is_sound(job) }

  survivors = surviving_batches(job, starting_plan)
  if survivors.all(batches => batches.is_empty()) { return none }

  var schedule = carried_over(job, survivors), others = left_to_place(job, survivors)
  others.sort_by(tray => job.request.trays[tray].is_expected)
  insert_all(job, edit schedule, others)
  if others.size > 1 { refit(job, edit schedule, others) }
  schedule
}

// Trays that are put in one at a time can get in each other's way, and the search would mend that
// by moving any tray. This moves only these, in their share of the rounds.
fn refit(job: Job, edit schedule: Schedule, trays: [Size]) {
  proved require schedule.is_sound(job)
  claim schedule.is_sound(job)

  tray_count = schedule.tray_count()
  var rng = random.new(0)
  for _ in 0..rounds_for(tray_count) * trays.size / tray_count {
    var moving = rng.sample(trays, rng.between(2, 4)), trial = schedule
    trial.remove(job, moving)

    // A run that isn't the best for one tray may be the best for several.
    if rng.below(2) == 0 and moving.pop() is some(first) {
      route = job.routes[first][rng.below(job.routes[first].size)]
      trial.insert_alone(job, first, route, rng.between(0, trial.queues[route.machine].size))
    }

    insert_all(job, edit trial, moving)
    if trial.cost() < schedule.cost() and is_allowed(job, trial) { schedule = trial }
  }
}

// Whether the trial has one tray that's rush or lacks its margin sooner and another later, with
// nothing gained in rush times, lateness or margins. A plan with expected trays would have to
// follow suit, though they may undo whatever else it saves, and the next call could then trade the
// two back.
fn only_trades_time(job: Job, schedule: Schedule, trial: Schedule) -> Bool {
  cost = schedule.cost()
  if Cost { ..trial.cost(), loads: cost.loads, ready_total: cost.ready_total } != cost {
    return false
  }

  before = schedule.ready_times(job)
  after = trial.ready_times(job)
  var is_any_sooner = false, is_any_later = false
  for at, tray in job.request.trays {
    has_margin = max(before[at], after[at]) + job.request.policy.margin_seconds <= tray.deadline
    if has_margin and not tray.goes_first() { continue }

    if after[at] < before[at] { is_any_sooner = true }
    if after[at] > before[at] { is_any_later = true }
  }

  is_any_sooner and is_any_later
}
