// The second search, which adds the expected trays to a plan of the packed ones. Its job comes from
// Job.around. The packed trays have had their search, so here they only move to make room.

part of search

// Returns a schedule of all the trays. It starts from the previous plan if the rules allow, so that
// trays keep their places.
pub fn full_schedule(job: Job, previous: Plan, packed_plan: Plan) -> Schedule {
  claim result.is_sound(job)

  // Trays that are only overdue leave the packed trays' search nothing to add.
  has_any_to_add = job.request.trays.any(tray => tray.expected_at() > job.request.now)
  max_rounds = if has_any_to_add { Int.max_value() } else { 0 }

  var kept = unmoved(job, previous) else return best_around(job, packed_plan, max_rounds)
  if kept.cost().missed_cutoffs > 0 or not is_allowed(job, kept) {
    return best_around(job, packed_plan, max_rounds)
  }

  improve_expected(job, edit kept, max_rounds)

  // The packed trays' search may have found a gain that this one hasn't.
  var fresh = first_around(job, packed_plan)
  if kept.cost() <= fresh.cost() { return kept }

  improve_expected(job, edit fresh, max_rounds)
  fresh
}

// Plans the expected trays afresh around the packed ones.
fn best_around(job: Job, packed_plan: Plan, max_rounds: Int) -> Schedule {
  claim result.is_sound(job)

  var best = first_around(job, packed_plan)
  improve_expected(job, edit best, max_rounds)
  best
}

fn first_around(job: Job, packed_plan: Plan) -> Schedule {
  claim result.is_sound(job)

  survivors = surviving_batches(job, packed_plan)
  var schedule = carried_over(job, survivors)
  insert_all(job, edit schedule, left_to_place(job, survivors))
  schedule
}

fn improve_expected(job: Job, edit schedule: Schedule, max_rounds: Int) {
  proved require schedule.is_sound(job)
  claim schedule.is_sound(job)
  claim if (old schedule).meets_cutoffs() { schedule.meets_cutoffs() }

  run_rounds(job, edit schedule, max_rounds)
  settle_expected(job, edit schedule)
}
