// A draft of each machine's runs, which trays are put into one at a time.

part schedule_proofs

import ./cost { Cost }
import ./holding { all_may_queue, is_held, may_queue, may_wait }
import ./job { Job }
import ./packing { Batch }
import ./plans { Load }
import ./promises {
  are_in_time, first_chance, has_no_cutoff, is_all_packed, is_soon_enough, misses_cutoff,
  ready_time, run_seconds, start_time,
}
import ./request { Machine }
import ./routes { Route }
import ./rules
import ./timing { earliest_start, first_start, ready_alone, turnaround }

pub type Run { pub readonly batch: Batch, slot: Slot = Slot {} }

// Every run starts as soon as it can. Whether to wait for more trays is decided afterward.
data Slot { start: Int = 0, end: Int = 0, cost: Cost = Cost {} }

// The runs of each machine, in order. Each call has to be given the same job.
pub type Schedule { pub readonly queues: List<List<Run>> }

// A place for a tray: in the run at position `at`, or else in a new run before that one.
data Spot { route: Route, at: Size, is_new_run: Bool, added: Cost }

// Whether every run keeps the rules, and its slot is up to date. Each change to a schedule is
// proved to leave this true, so the search can try whatever it likes.
pub spec fn Schedule.is_sound(self, job: Job) -> Bool {
  @queues.size == job.request.machines.size and every at, queue in @queues {
    machine = job.request.machines[at]
    are_runnable(job, machine, queue) and are_timed(job, machine, queue, queue.size)
  }
}

// Whether every tray that has a cutoff is ready by then.
pub spec fn Schedule.meets_cutoffs(self) -> Bool {
  every queue in @queues { meet_cutoffs(queue) }
}

// When a machine is done with all of its runs.
pub spec fn Schedule.free_at(self, job: Job, at: Int) -> Int {
  machine = job.request.machines.get(at) else return 0
  queue = @queues.get(at) else return 0
  free_time(job, machine, queue, queue.size)
}

pub fn Schedule.new(job: Job) -> Schedule {
  claim result.is_sound(job)

  Schedule { queues: List.filled(job.request.machines.size, List<Run>()) }
}

// Adds a run after a machine's others.
pub fn Schedule.append(edit self, job: Job, machine: Size, take batch: Batch) {
  require machine < job.request.machines.size
  proved require @is_sound(job)
  proved require batch.is_runnable(job.request.machines[machine], job.request.trays)
  spec runner = job.request.machines[machine]
  spec start = start_time(runner, old batch, (old self).free_at(job, machine))
  claim @is_sound(job)
  claim @free_at(job, machine) == start + run_seconds(runner, batch)
  claim every at, queue in @queues { at == machine or identical(queue, (old @queues)[at]) }
  claim if (old self).meets_cutoffs()
      and is_soon_enough(job, batch, ready_time(runner, batch, start)) {
    @meets_cutoffs()
  }

  edit queue = @queues[machine]
  queue.push(Run { batch })
  retime(job, job.request.machines[machine], edit queue, queue.size - 1)
}

pub fn Schedule.cost(self) -> Cost {
  claim if every queue in @queues {
    every run in queue { run.slot.cost.missed_cutoffs >= 0 }
  } {
    result.missed_cutoffs >= 0 and (result.missed_cutoffs == 0) == @meets_cutoffs()
  }

  var total = Cost {}
  for queue in @queues {
    for run in queue { total = total.plus(run.slot.cost) }
  }

  total
}

pub fn Schedule.tray_count(self) -> Size {
  @queues.sum(queue => queue.sum(run => run.batch.placements.size))
}

// When each tray is ready, or 0 for one that's in no run.
pub fn Schedule.ready_times(self, job: Job) -> List<Int> {
  var times = List.filled(job.request.trays.size, 0)
  for at, queue in @queues {
    for run in queue {
      ready_at = run.ready_at(job.request.machines[at])
      for place in run.batch.placements { times[place.tray_index] = ready_at }
    }
  }

  times
}

fn Run.ready_at(self, machine: Machine) -> Int {
  @slot.start + turnaround(machine.cycles[@batch.cycle], @batch.needs_test)
}

pub fn Schedule.late_trays(self, job: Job) -> List<Size> {
  var late = List<Size>()
  for at, queue in @queues {
    for run in queue {
      ready_at = run.ready_at(job.request.machines[at])
      for place in run.batch.placements {
        if ready_at > job.request.trays[place.tray_index].deadline { late.push(place.tray_index) }
      }
    }
  }

  late
}

// The late trays that would be ready sooner in a run of their own, after some machine's others.
pub fn Schedule.left_behind(self, job: Job) -> List<Size> {
  var found = List<Size>()
  for on, queue in @queues {
    for at, run in queue {
      ready_at = run.ready_at(job.request.machines[on])
      for place in run.batch.placements {
        tray = job.request.trays[place.tray_index]
        if ready_at <= tray.deadline { continue }

        could_be_sooner = job.routes[place.tray_index].any(route => {
          machine = job.request.machines[route.machine]
          runs = @queues[route.machine]
          free_at = if route.machine == on and run.batch.placements.size == 1 {
            done_without(job, machine, runs, at, ready_at)
          } else {
            free_before(job, machine, runs, runs.size)
          }

          free_at < ready_at
            and ready_alone(machine, machine.cycles[route.cycle], tray, free_at) < ready_at
        })

        if could_be_sooner { found.push(place.tray_index) }
      }
    }
  }

  found
}

// Returns when the machine would be done, without the run at position `at`. It stops counting once
// that reaches `limit`.
fn done_without(job: Job, machine: Machine, queue: [Run], at: Size, limit: Int) -> Int {
  var free_at = free_before(job, machine, queue, at)
  for run in queue[at + 1..] {
    if free_at >= limit { break }
    free_at = first_start(machine, run.batch, free_at) + machine.cycles[run.batch.cycle].run_seconds
  }

  free_at
}

// The places where a run of its own would have a packed tray ready before `limit`, soonest first.
// Each is a route, and the position that the run would have.
pub fn Schedule.places_before(self, job: Job, tray: Size, limit: Int) -> List<(Route, Size)> {
  var places = List<(Int, Route, Size)>()
  for route in job.routes[tray] {
    machine = job.request.machines[route.machine]
    cycle = machine.cycles[route.cycle]
    queue = @queues[route.machine]
    for at in 0..=queue.size {
      free_at = free_before(job, machine, queue, at)
      ready_at = ready_alone(machine, cycle, job.request.trays[tray], free_at)
      if ready_at >= limit { break }
      places.push((ready_at, route, at))
    }
  }

  places.sorted_by(place => place.0).map(((_, route, at)) => (route, at))
}

pub fn Run.misses_a_cutoff(self) -> Bool { @slot.cost.missed_cutoffs > 0 }

// Puts a tray where it adds the least cost, and takes no hold past its limits. `routes` has to be
// some of the tray's own.
pub fn Schedule.insert(edit self, job: Job, tray: Size, routes: [Route]) {
  proved require @is_sound(job)
  claim @is_sound(job)
  claim if (old self).takes_newcomer(job, tray) { @meets_cutoffs() }

  spec is_newcomer = @takes_newcomer(job, tray)

  // Joining a run is usually cheapest, so trying that first rules out most new runs at a glance.
  var best: Spot? = none
  for route in routes {
    invariant if is_newcomer { @is_honest(job, tray, best) }

    @try_joining(job, tray, route, edit best)
  }

  for tried, route in routes {
    invariant if is_newcomer {
      @is_honest(job, tray, best) and (tried == 0 or misses_none(best))
    }

    @try_new_runs(job, tray, route, edit best)
  }

  // No hold keeps a packed tray from going first, or an expected one from going last.
  spot = best else panic("a tray can always have a new run on one of its routes")

  prove if is_newcomer { @is_harmless(job, tray, spot) }
  machine = job.request.machines[spot.route.machine]
  edit queue = @queues[spot.route.machine]
  spec before = queue
  if spot.is_new_run {
    queue.insert(spot.at, Run { batch: Batch(machine, spot.route.cycle) })
  }

  add_tray(job, machine, edit queue[spot.at].batch, tray)

  prove if is_newcomer {
    could_keep(job, machine, queue[spot.at..], free_time(job, machine, queue, spot.at))
  } by {
    prove free_time(job, machine, queue, spot.at) == free_time(job, machine, before, spot.at)
    if spot.is_new_run {
      prove identical(queue[spot.at..][1..], before[spot.at..])
    } else {
      prove identical(queue[spot.at..][1..], before[spot.at + 1..])
      sooner_is_harmless(job, machine, before, spot.at + 1, before[spot.at].slot.end)
    }
  }

  retime(job, machine, edit queue, spot.at)
}

// Gives a tray a run of its own before position `at`, whatever that does to the cost or the holds.
pub fn Schedule.insert_alone(edit self, job: Job, tray: Size, route: Route, at: Size) {
  proved require @is_sound(job)
  claim @is_sound(job)

  machine = job.request.machines[route.machine]
  var batch = Batch(machine, route.cycle)
  add_tray(job, machine, edit batch, tray)
  edit queue = @queues[route.machine]
  queue.insert(at, Run { batch })
  retime(job, machine, edit queue, at)
}

// The batch has to have room.
fn add_tray(job: Job, machine: Machine, edit batch: Batch, tray: Size) {
  proved require batch.is_sound(machine, job.request.trays)

  shelf = batch.shelf_for(machine, job.request.trays[tray]) else panic("the spot has room")
  if not batch.add(machine, job.request.trays, tray, shelf) { panic("the shelf has room") }
}

// Takes trays out of their runs, and drops any run that's left empty.
pub fn Schedule.remove(edit self, job: Job, leaving: [Size]) {
  proved require @is_sound(job)
  claim @is_sound(job)

  for at, machine in job.request.machines { remove_from(job, machine, edit @queues[at], leaving) }
}

fn remove_from(job: Job, machine: Machine, edit queue: List<Run>, leaving: [Size]) {
  proved require are_runnable(job, machine, queue) and are_timed(job, machine, queue, queue.size)
  claim are_runnable(job, machine, queue) and are_timed(job, machine, queue, queue.size)

  first = queue.find_where(run => run.holds_any(leaving)) else return
  for edit run in queue {
    if run.holds_any(leaving) {
      run.batch = run.batch.without(machine, job.request.trays, leaving)
    }
  }

  prove every run in queue { run.batch.is_sound(machine, job.request.trays) }
  spec before = queue
  queue.retain(run => not run.batch.placements.is_empty())
  proof keeps_prefix(before, first)
  retime(job, machine, edit queue, first)
}

fn Run.holds_any(self, trays: [Size]) -> Bool {
  @batch.placements.any(place => trays.has(place.tray_index))
}

inline fn Schedule.try_joining(self, job: Job, tray: Size, route: Route, edit best: Spot?) {
  spec stays_honest = @takes_newcomer(job, tray) and @is_honest(job, tray, old best)
  claim if stays_honest { @is_honest(job, tray, best) }

  machine = job.request.machines[route.machine]
  cycle = machine.cycles[route.cycle]
  joiner = job.request.trays[tray]
  queue = @queues[route.machine]
  for at, run in queue {
    if run.batch.cycle != route.cycle or run.batch.shelf_for(machine, joiner) is none { continue }

    // A tray that comes later, or that needs a test, holds up those that are already in the run.
    is_delayed = joiner.is_expected and joiner.waiting_since > run.slot.start
    start = if is_delayed {
      earliest_start(machine.downtime, joiner.waiting_since, cycle.run_seconds)
    } else {
      run.slot.start
    }

    ready_at = start + turnaround(cycle, run.batch.needs_test or joiner.needs_test)
    var added =
      batch_cost(job, run.batch, ready_at).minus(run.slot.cost).plus(job.tray_cost(tray, ready_at))
    if is_delayed {
      added = with_delays(job, machine, queue, at + 1, start + cycle.run_seconds, added, best)
    }

    if not beats(added, best) { continue }

    spot = Spot { route, at, is_new_run: false, added }
    if not job.has_expected or @keeps_holds(job, tray, spot, start, ready_at) { best = spot }
  }
}

fn Schedule.try_new_runs(self, job: Job, tray: Size, route: Route, edit best: Spot?) {
  // A run after all the others holds nobody up, so the best spot misses no cutoff.
  spec stays_honest = @takes_newcomer(job, tray) and @is_honest(job, tray, old best)
  claim if stays_honest { @is_honest(job, tray, best) and misses_none(best) }

  machine = job.request.machines[route.machine]
  cycle = machine.cycles[route.cycle]
  queue = @queues[route.machine]
  expected_at = job.request.trays[tray].expected_at()
  until_ready = turnaround(cycle, job.request.trays[tray].needs_test)

  // No place is better than one that the tray could have at once, and that held nobody up.
  soonest = max(free_before(job, machine, queue, 0), expected_at) + until_ready
  if not beats(job.tray_cost(tray, soonest).plus(Cost { loads: 1 }), best) { return }

  for at in reverse 0..queue.size + 1 {
    invariant if stays_honest {
      @is_honest(job, tray, best) and (at > queue.size or misses_none(best))
    }

    from = max(free_before(job, machine, queue, at), expected_at)
    start = earliest_start(machine.downtime, from, cycle.run_seconds)
    ready_at = start + until_ready
    own = job.tray_cost(tray, ready_at).plus(Cost { loads: 1 })
    added = with_delays(job, machine, queue, at, start + cycle.run_seconds, own, best)
    if not beats(added, best) { continue }

    spot = Spot { route, at, is_new_run: true, added }
    if not job.has_expected or @keeps_holds(job, tray, spot, start, ready_at) { best = spot }
  }
}

// Adds to `own` the cost of pushing back the runs from position `at`, if the machine is busy until
// `busy_until`. It stops at the first that had a gap to spare, or once the sum can't beat `best`.
inline fn with_delays(
  job: Job,
  machine: Machine,
  queue: [Run],
  at: Size,
  busy_until: Int,
  own: Cost,
  best: Spot?,
) -> Cost {
  require at <= queue.size
  spec is_sound =
    are_timed(job, machine, queue, queue.size) and meet_cutoffs(queue) and own.missed_cutoffs == 0
  spec is_kept = could_keep(job, machine, queue[at..], busy_until)
  claim if is_sound {
    result.missed_cutoffs >= 0 and (at < queue.size or result.missed_cutoffs == 0)
  }

  claim if is_sound and result.missed_cutoffs == 0 and beats(result, best) { is_kept }

  var added = own, free_at = busy_until
  for behind, run in queue[at..] {
    invariant if is_sound {
      added.missed_cutoffs >= 0 and (behind > 0 or added.missed_cutoffs == 0)
    }

    invariant if is_sound and added.missed_cutoffs == 0 {
      is_kept == could_keep(job, machine, queue[at + behind..], free_at)
    }

    prove if is_sound and free_at <= run.slot.start {
      could_keep(job, machine, queue[at + behind..], free_at)
    } by {
      sooner_is_harmless(job, machine, queue, at + behind, free_at)
    }

    if free_at <= run.slot.start or not beats(added, best) { break }

    pushed = timed(job, machine, run.batch, free_at)
    added = added.plus(pushed.cost).minus(run.slot.cost)
    free_at = pushed.end
  }

  added
}

// Whether the holds ahead of a spot allow the tray there, and its run may be held until `start`.
// The runs behind can only be pushed back, which never makes a hold longer.
fn Schedule.keeps_holds(self, job: Job, tray: Size, spot: Spot, start: Int, ready_at: Int) -> Bool {
  request = job.request
  machine = request.machines[spot.route.machine]
  queue = @queues[spot.route.machine]
  for at, run in queue[..spot.at] {
    if may_queue(request, request.trays[tray], run.slot.start) { continue }

    free_at = free_before(job, machine, queue, at)
    if is_held(machine, machine.cycles[run.batch.cycle], free_at, run.slot.start) { return false }
  }

  cycle = machine.cycles[spot.route.cycle]
  free_at = free_before(job, machine, queue, spot.at)
  if not is_held(machine, cycle, free_at, start) { return true }

  behind = if spot.is_new_run { spot.at } else { spot.at + 1 }
  may_wait(request, machine, cycle, request.trays[tray], free_at, start, ready_at)
    and (spot.is_new_run
      or queue[spot.at].batch.placements.all(
        place => may_wait(
          request,
          machine,
          cycle,
          request.trays[place.tray_index],
          free_at,
          start,
          ready_at,
        )
      ))
    and queue[behind..].all(run => all_may_queue(request, run.batch.placements, start))
}

fn beats(added: Cost, best: Spot?) -> Bool {
  spot = best else return true
  added < spot.added
}

// Returns when the machine is done with the runs before position `at`.
fn free_before(job: Job, machine: Machine, queue: [Run], at: Size) -> Int {
  if at == 0 { max(job.request.now, machine.free_at) } else { queue[at - 1].slot.end }
}

// Brings the times and costs up to date, after a change at position `from`.
fn retime(job: Job, machine: Machine, edit queue: [Run], from: Size) {
  proved require are_timed(job, machine, queue, from)
  claim are_timed(job, machine, queue, queue.size)
  claim queue.size == old queue.size
  claim every at in 0..from { identical(queue[at], (old queue)[at]) }
  spec will_keep = meet_cutoffs((old queue)[..from])
    and could_keep(job, machine, (old queue)[from..], free_time(job, machine, old queue, from))
  claim if will_keep { meet_cutoffs(queue) }
  claim every at, run in queue { identical(run.batch, (old queue)[at].batch) }

  for at in from..queue.size {
    invariant if will_keep {
      meet_cutoffs(queue[..at])
        and could_keep(job, machine, (old queue)[at..], free_time(job, machine, queue, at))
    }

    queue[at].slot = timed(job, machine, queue[at].batch, free_before(job, machine, queue, at))
  }
}

fn timed(job: Job, machine: Machine, batch: Batch, free_at: Int) -> Slot {
  claim is_slot_for(job, machine, batch, free_at, result)

  cycle = machine.cycles[batch.cycle]
  start = first_start(machine, batch, free_at)
  cost = batch_cost(job, batch, start + turnaround(cycle, batch.needs_test))
  Slot { start, end: start + cycle.run_seconds, cost }
}

// The search spends most of its time here.
inline fn batch_cost(job: Job, batch: Batch, ready_at: Int) -> Cost {
  claim result.missed_cutoffs >= 0
  claim (result.missed_cutoffs == 0) == is_soon_enough(job, batch, ready_at)

  var total = Cost { loads: 1 }
  for place in batch.placements { total.add_tray(job.stakes[place.tray_index], ready_at) }

  total
}
