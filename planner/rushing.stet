// Moves rush trays up within one search, and the promised trays out of their way. The rounds pick
// their trays at random, and in a large backlog they seldom pick these. rivals.stet says which
// searches a call with rush trays makes, and stranded.stet says which promises bind them.

part of search

// Both limits trade time for how soon a rush tray goes, and no rule depends on them. With these
// values, a new rush tray was as soon as if it were alone on 25 of 30 overloaded days of 300 trays.

// This keeps a few rush trays from taking as long as a whole search does.
const max_attempts_per_rush_tray = 200

// A patient attempt may repack once for each tray in the schedule, and each time counts as a round.
// A backlog of thousands has so few rounds that, with no limit, it would get no such attempt.
const max_patience = 300

// Gives each rush tray in turn its best place.
fn move_up_each(job: Job, edit schedule: Schedule) {
  proved require schedule.is_sound(job)
  claim schedule.is_sound(job)
  claim if (old schedule).meets_cutoffs() { schedule.meets_cutoffs() }

  for tray in job.rush_trays {
    trial = with_tray_moved(job, schedule, tray)
    if trial.cost().rush_rank() < schedule.cost().rush_rank() { schedule = trial }
  }
}

// Looks for ways to have rush trays sooner that take more than one move. A rush tray can't simply
// go ahead of a promised tray with no time to spare, but it can if others drop behind that one.
fn make_way(job: Job, edit schedule: Schedule, max_rounds: Int) {
  proved require schedule.is_sound(job)
  claim schedule.is_sound(job)
  claim if (old schedule).meets_cutoffs() { schedule.meets_cutoffs() }

  if job.rush_trays.is_empty() { return }

  move_up_each(job, edit schedule)
  rounds = min(rounds_for(schedule.tray_count()), max_rounds)
  var rng = random.new(0)

  // Many quick tries find a load that can drop back. Where every load is needed, it takes a few
  // patient ones, which repack other loads to make room.
  for patience in [0, min(schedule.tray_count(), max_patience)] {
    attempts = min(max_attempts_per_rush_tray * job.rush_trays.size, rounds / (1 + patience))
    for attempt in 0..attempts {
      tray = job.rush_trays[attempt % job.rush_trays.size]
      trial = pushed_ahead(job, schedule, tray, patience, edit rng) else continue
      if trial.cost().rush_rank() < schedule.cost().rush_rank() { schedule = trial }
    }
  }
}

// Forces a rush tray into a sooner run of its own, and finds new places for what's in the way.
// Returns none if that comes to nothing.
fn pushed_ahead(
  job: Job,
  schedule: Schedule,
  tray: Size,
  patience: Int,
  edit rng: Rng,
) -> Schedule? {
  proved require schedule.is_sound(job)
  claim if result is some(trial) { trial.is_sound(job) }

  var moving = if rng.below(2) == 0 { pick_trays(schedule, edit rng) } else { [] }
  for other in rng.sample(job.rush_trays, rng.below(4)) { moving.push_unique(other) }
  moving.retain(other => other != tray)

  var trial = schedule
  trial.remove(job, moving + [tray])
  places = trial.places_before(job, tray, schedule.ready_times(job)[tray])
  if places.is_empty() { return none }

  // The soonest places are tried most often.
  (route, at) = places[rng.below(1 + rng.below(1 + rng.below(places.size)))]
  trial.insert_alone(job, tray, route, at)
  for _ in 0..trial.queues[route.machine].size {
    leaving = trays_in_the_way(job, trial.queues[route.machine][at + 1..], edit rng) else break
    trial.remove(job, leaving)
    moving.extend(leaving)
  }

  put_back(job, edit trial, moving.filter(other => job.is_rush(other)), edit rng)
  if trial.cost().rush_rank() >= schedule.cost().rush_rank() { return none }

  refilled(job, trial, moving.filter(other => not job.is_rush(other)), patience, edit rng)
}

// If one of the runs misses a cutoff, returns its trays or those of a run ahead of it. That's most
// often the one that can wait longest.
fn trays_in_the_way(job: Job, runs: [Run], edit rng: Rng) -> List<Size>? {
  missing = try runs.find_where(run => run.misses_a_cutoff())
  slackest = try runs[..missing + 1].find_max_by(run => first_cutoff(job, run))
  at = if rng.below(3) == 0 { rng.between(0, missing) } else { slackest }
  runs[at].batch.placements.map(place => place.tray_index)
}

// A run with a rush tray can't wait at all.
fn first_cutoff(job: Job, run: Run) -> Int {
  if run.batch.has_rush(job.request.trays) { return 0 }

  cutoffs = run.batch.placements.filter_map(place => job.stakes[place.tray_index].cutoff)
  cutoffs.min() else Int.max_value()
}

// Puts the trays in, with no promise broken and no rush tray later, or returns none. While a
// promised one has no place, it trades places with smaller ones, for which there may be a gap.
fn refilled(
  job: Job,
  take schedule: Schedule,
  trays: [Size],
  patience: Int,
  edit rng: Rng,
) -> Schedule? {
  proved require schedule.is_sound(job)
  claim if result is some(filled) { filled.is_sound(job) }

  var left = fit_promised(job, edit schedule, trays, edit rng)
  for _ in 0..patience {
    if promised_bulk(job, left) == 0 { break }

    picked = pick_trays(schedule, edit rng).filter(tray => not job.is_rush(tray))
    var trial = schedule
    trial.remove(job, picked)
    still_left = fit_promised(job, edit trial, left + picked, edit rng)
    if promised_bulk(job, still_left) < promised_bulk(job, left) {
      (schedule, left) = (trial, still_left)
    }
  }

  if promised_bulk(job, left) > 0 { return none }

  job.sort_by_urgency(edit left)
  insert_all(job, edit schedule, left)
  schedule
}

// Puts in each promised tray that has a harmless place, and returns all the others.
fn fit_promised(
  job: Job,
  edit schedule: Schedule,
  take trays: List<Size>,
  edit rng: Rng,
) -> List<Size> {
  proved require schedule.is_sound(job)
  claim schedule.is_sound(job)

  put_in_some_order(job, edit trays, edit rng)
  rank = schedule.cost().rush_rank()
  var left = trays.filter(tray => job.stakes[tray].cutoff is none)
  for tray in trays.filter(tray => job.stakes[tray].cutoff is not none) {
    schedule.insert(job, tray, job.routes[tray])
    if schedule.cost().rush_rank() > rank {
      schedule.remove(job, [tray])
      left.push(tray)
    }
  }

  left
}

// A rough measure of how hard it is to find room for the promised ones among these trays.
fn promised_bulk(job: Job, trays: [Size]) -> i128 {
  trays
    .filter(tray => job.stakes[tray].cutoff is not none)
    .sum(tray => i128(job.request.trays[tray].space.width_mm) * job.request.trays[tray].grams)
}
