// What becomes of promises when a call has rush trays, and the previous plan can't be followed. By
// rule 4, a promised tray that following the plan would no longer have on time is stranded, and a
// rush tray may go ahead of it.

part of search

// A promised tray may only keep a rush tray waiting if following the plan would have it on time.
pub fn with_binding_promises(take job: Job, followed: Plan) -> Job {
  from job
  claim identical(result.request, (old job).request)
  claim if is_followed(old job, followed) { identical(result, old job) }

  if job.rush_trays.is_empty() { return job }

  survivors = surviving_batches(job, followed)
  schedule = carried_over(job, survivors)
  is_on_course = schedule.cost().missed_cutoffs == 0
    and left_to_place(job, survivors).all(tray => job.stakes[tray].cutoff is none)
  if is_on_course { job } else { job.with_stranded(schedule.ready_times(job)) }
}

// In `schedule`, the promises that still bind have held off the stranded trays as well as the rush
// trays. But with no tray marked, stranded trays may take a promised tray's place. So this also
// tries the job that keeps just the promises that the unmarked plan does, and takes the better.
pub fn trade_for_stranded(
  edit job: Job,
  edit schedule: Schedule,
  previous: Plan,
  unchanged: Plan,
  unmarked: Plan,
) {
  proved require schedule.is_sound(job)
  claim schedule.is_sound(job) and identical(job.request, (old job).request)
  claim if not (old job).has_stranded() {
    identical(job, old job) and identical(schedule, old schedule)
  }

  if not job.has_stranded() { return }

  traded = with_binding_promises(Job(job.request, previous, unchanged), unmarked)
  trial = best_schedule(traded, unmarked)
  if trial.cost() < schedule.cost() { (job, schedule) = (traded, trial) }
}
