// Random departments. Sizes and times are round numbers, so that ties and exact fits are common.

import random { Rng }
import ../../planner/plans { Plan }
import ../../planner/request {
  Cycle, Downtime, Level, Machine, Policy, Request, Shelf, Space, Test, Time, Tray,
}
import ./reading { ready_times }

pub const quarter_hour = 900
const now = 100 * quarter_hour

pub fn random_request(edit rng: Rng, tray_count: Int, machine_count: Int) -> Request {
  // Ids differ from indexes, so that mixing them up shows.
  trays = List.filled_by(tray_count, at => random_tray(edit rng, 900 - at))
  machines = List.filled_by(machine_count, at => random_machine(edit rng, 50 - at))
  policy = Policy {
    max_wait_seconds: quarter_hour * rng.below(16),
    margin_seconds: quarter_hour * rng.below(2),
    full_percent: 10 * rng.between(5, 10),
  }

  Request { now, trays, machines, policy }
}

// A tray that has just been packed, and is due within four hours.
pub fn random_newcomer(edit rng: Rng, id: Int, packed_at: Time) -> Tray {
  deadline = packed_at + quarter_hour * rng.between(2, 16)
  Tray { ..random_tray(edit rng, id), waiting_since: packed_at, deadline }
}

// Marks some of the trays as expected within three hours. A few of those are overdue.
pub fn expect_some(edit rng: Rng, edit request: Request) {
  for edit tray in request.trays {
    if rng.chance(0.4) { tray = random_expected(edit rng, tray.id, request.now) }
  }
}

// Gives the rush mark to about a quarter of the trays, and takes it from the others.
pub fn rush_some(edit rng: Rng, edit request: Request) {
  for edit tray in request.trays { tray.is_rush = rng.chance(0.25) }
}

pub fn random_expected(edit rng: Rng, id: Int, at: Time) -> Tray {
  Tray { ..random_newcomer(edit rng, id, at + quarter_hour * rng.below(12)), is_expected: true }
}

// The same tray, with another deadline, other approved cycles, or a test that it didn't need.
pub fn amended(edit rng: Rng, tray: Tray, at: Time) -> Tray {
  other = random_newcomer(edit rng, tray.id, at)
  match rng.below(3) {
    0 => Tray { ..tray, deadline: other.deadline }
    1 => Tray { ..tray, cycles: other.cycles }
    else => Tray { ..tray, needs_test: true }
  }
}

fn random_tray(edit rng: Rng, id: Int) -> Tray {
  Tray {
    id,
    cycles: rng.sample([11, 12, 13], rng.between(1, 2)),
    grams: 1_000 * rng.between(1, 6),
    space: Space {
      width_mm: 100 * rng.between(1, 4),
      depth_mm: 100 * rng.between(3, 6),
      height_mm: 100 * rng.between(1, 2),
    },
    level: if rng.chance(0.2) { Level.all[rng.between(1, 2)] } else { :any_shelf },
    needs_test: rng.chance(0.2),
    waiting_since: now - quarter_hour * rng.below(4),
    deadline: now + quarter_hour * rng.between(-2, 32),
  }
}

fn random_machine(edit rng: Rng, id: Int) -> Machine {
  cycle_ids = rng.sample([11, 12, 13], rng.between(1, 3))
  Machine {
    id,
    cycles: cycle_ids.map(cycle_id => random_cycle(edit rng, cycle_id)),
    shelves: List.filled_by(rng.between(1, 3), _ => random_shelf(edit rng)),
    free_at: now + quarter_hour * rng.between(-4, 4),
    downtime: List.filled_by(rng.below(3), _ => random_downtime(edit rng)),
  }
}

fn random_cycle(edit rng: Rng, id: Int) -> Cycle {
  wait = quarter_hour * rng.between(1, 4)
  tests: List<Test> = [:unavailable, :on_request(wait), :on_request(wait), :every_load(wait)]
  Cycle {
    id,
    max_grams: 1_000 * rng.between(5, 25),
    run_seconds: quarter_hour * rng.between(1, 4),
    cooling_seconds: quarter_hour * rng.below(4),
    test: tests[rng.below(tests.size)],
  }
}

fn random_shelf(edit rng: Rng) -> Shelf {
  space = Space {
    width_mm: 100 * rng.between(3, 8),
    depth_mm: 100 * rng.between(5, 8),
    height_mm: 100 * rng.between(1, 4),
  }

  Shelf { space, max_grams: 1_000 * rng.between(5, 12) }
}

fn random_downtime(edit rng: Rng) -> Downtime {
  from = now + quarter_hour * rng.between(-4, 24)
  Downtime { from, until: from + quarter_hour * rng.between(1, 4) }
}

// Does as staff would, and starts each load at its time, or `lag` after it.
pub fn follow(planned: Plan, edit request: Request, until: Time, lag: Int = 0) {
  for at, queue in planned.queues {
    for load in queue.loads.filter(load => load.starts_at + lag < until) {
      request.machines[at].free_at = load.ends_at + lag
      request.trays.retain(one => not load.placements.any(place => place.tray_id == one.id))
    }
  }

  request.now = until
}

// Moves each on-time tray's deadline to within two hours of its ready time.
pub fn leave_little_spare(edit rng: Rng, edit request: Request, made: Plan) {
  ready = ready_times(made)
  for edit tray in request.trays {
    if ready.get(tray.id) is some(time) and time <= tray.deadline {
      tray.deadline = time + quarter_hour * rng.below(8)
    }
  }
}

// Does one of the things that can keep a plan from being followed.
pub fn disrupt(edit rng: Rng, edit request: Request) {
  at = rng.below(request.machines.size)
  delay = quarter_hour * rng.between(1, 4)
  match rng.below(5) {
    0 => _ = request.machines.remove(at)
    1 => request.now += delay
    2 => request.machines[at].free_at = max(request.now, request.machines[at].free_at) + delay
    3 => request.machines[at].downtime.push(random_downtime(edit rng))
    else => _ = request.machines[at].shelves.pop()
  }
}

// A tracker may list things in another order each time, so only ids carry over between plans.
pub fn reorder(edit rng: Rng, edit request: Request) {
  rng.shuffle(edit request.trays)
  rng.shuffle(edit request.machines)
  for edit machine in request.machines { rng.shuffle(edit machine.cycles) }
}
