// Moves rush trays up. The rounds pick their trays at random, and in a large backlog they seldom
// pick these.

part of search

// Leaves no rush tray that moving just that one would have sooner, and no late tray that it would
// save. Either kind of move can make room for the other.
fn settle(job: Job, edit schedule: Schedule) {
  proved require schedule.is_sound(job)
  claim schedule.is_sound(job)
  claim if (old schedule).keeps_promises() { schedule.keeps_promises() }

  rescue_late_trays(job, edit schedule)

  // The rush trays had their turn before the expected ones were added.
  if job.has_expected { return }

  while move_up_each(job, edit schedule) { rescue_late_trays(job, edit schedule) }
}

// Gives each rush tray in turn its best place. Returns whether any moved.
fn move_up_each(job: Job, edit schedule: Schedule) -> Bool {
  proved require schedule.is_sound(job)
  claim schedule.is_sound(job)
  claim if (old schedule).keeps_promises() { schedule.keeps_promises() }

  var has_moved = false
  for tray in job.rush_trays {
    var trial = schedule
    trial.remove(job, [tray])
    trial.insert(job, tray, job.routes[tray])
    if trial.cost().rush_rank() < schedule.cost().rush_rank() {
      (schedule, has_moved) = (trial, true)
    }
  }

  has_moved
}
