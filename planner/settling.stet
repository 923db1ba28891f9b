// Ends a search. Its rounds are random, and may overlook a tray, so this gives each one that's late
// or rush a turn of its own.

part of search

// Leaves no rush tray that moving just that one would have sooner, and rescues the late trays.
// Either kind of move can make room for the other.
fn settle_packed(job: Job, edit schedule: Schedule) {
  proved require schedule.is_sound(job)
  claim schedule.is_sound(job)
  claim if (old schedule).meets_cutoffs() { schedule.meets_cutoffs() }

  rescue_packed(job, edit schedule)
  before = schedule.cost().rush_rank()
  move_up_each(job, edit schedule)
  if schedule.cost().rush_rank() >= before { return }

  repeat_while_lower(
    edit schedule,
    cost => cost.rush_rank(),
    (edit draft) => {
      rescue_packed(job, edit draft)
      move_up_each(job, edit draft)
    },
  )
}

// A pass is slow, so there's only another if this one has saved a tray.
fn rescue_packed(job: Job, edit schedule: Schedule) {
  proved require schedule.is_sound(job)
  claim schedule.is_sound(job)
  claim if (old schedule).meets_cutoffs() { schedule.meets_cutoffs() }

  repeat_while_lower(
    edit schedule,
    cost => cost.late_trays,
    (edit draft) => { rescue(job, edit draft, draft.late_trays(job)) },
  )
}

// Leaves no expected tray late that a load of its own would save. The packed trays had their turn
// before these were added.
fn settle_expected(job: Job, edit schedule: Schedule) {
  proved require schedule.is_sound(job)
  claim schedule.is_sound(job)
  claim if (old schedule).meets_cutoffs() { schedule.meets_cutoffs() }

  repeat_while_lower(
    edit schedule,
    cost => cost.lateness_rank(),
    (edit draft) => {
      late = draft.late_trays(job).filter(tray => job.request.trays[tray].is_expected)
      rescue(job, edit draft, late)
    },
  )
}

// Moves each of these late trays if that saves it, and then leaves no tray behind (rule 11).
fn rescue(job: Job, edit schedule: Schedule, late: [Size]) {
  proved require schedule.is_sound(job)
  claim schedule.is_sound(job)
  claim if (old schedule).meets_cutoffs() { schedule.meets_cutoffs() }

  for tray in late {
    if rescued(job, schedule, tray) is some(better) { schedule = better }
  }

  // Moving one tray can free a machine sooner for another.
  repeat_while_lower(
    edit schedule,
    cost => cost.lateness_rank(),
    (edit draft) => { move_those_left_behind(job, edit draft) },
  )
}

fn move_those_left_behind(job: Job, edit schedule: Schedule) {
  proved require schedule.is_sound(job)
  claim schedule.is_sound(job)
  claim if (old schedule).meets_cutoffs() { schedule.meets_cutoffs() }

  for tray in schedule.left_behind(job) {
    trial = with_tray_moved(job, schedule, tray)
    if trial.cost() < schedule.cost() and allows_holds(job, trial) { schedule = trial }
  }
}

// Makes a pass, and then another for as long as each lowers that part of the cost.
inline fn repeat_while_lower<T: Ordered>(
  edit schedule: Schedule,
  part: fn(Cost) -> T,
  pass: fn(edit Schedule),
) {
  var before = schedule.cost(), rank = before.lateness_rank()
  loop {
    decreases (rank.0, rank.1, rank.2, rank.3, rank.4, rank.5, rank.6)

    pass(edit schedule)
    after = schedule.cost()

    // No pass raises the cost, so the second test only serves to prove that the loop ends.
    if part(after) >= part(before) or after.lateness_rank() >= rank { return }
    (before, rank) = (after, after.lateness_rank())
  }
}

// Returns a better schedule with fewer late trays, if moving just this one gives one.
fn rescued(job: Job, schedule: Schedule, tray: Size) -> Schedule? {
  proved require schedule.is_sound(job)
  claim if result is some(better) { better.is_sound(job) }
  claim if result is some(better) and schedule.meets_cutoffs() { better.meets_cutoffs() }

  var trial = with_tray_moved(job, schedule, tray)
  if not saves_a_tray(trial, schedule) { return none }
  if allows_holds(job, trial) { return trial }

  // Taking the tray out has left a load held for too long. Only a load of its own on that machine
  // can fill the gap.
  var rest = schedule
  rest.remove(job, [tray])
  for route in job.routes[tray] {
    if allows_holds_on(job, rest, route.machine) { continue }

    for at in 0..=rest.queues[route.machine].size {
      trial = rest
      trial.insert_alone(job, tray, route, at)
      if saves_a_tray(trial, schedule) and allows_holds(job, trial) { return trial }
    }
  }

  none
}

fn saves_a_tray(trial: Schedule, schedule: Schedule) -> Bool {
  trial.cost() < schedule.cost() and trial.cost().late_trays < schedule.cost().late_trays
}

// Takes a tray out, and puts it where it adds the least cost.
fn with_tray_moved(job: Job, schedule: Schedule, tray: Size) -> Schedule {
  proved require schedule.is_sound(job)
  claim result.is_sound(job)

  var trial = schedule
  trial.remove(job, [tray])
  trial.insert(job, tray, job.routes[tray])
  trial
}
