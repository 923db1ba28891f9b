// Shifts in which trays are announced, and then come early, late, larger or never.

import random { Rng }
import ../planner/course
import ../planner/plans { Load, Placement, Plan }
import ../planner/request { Request, Tray }
import ../sterilizer { plan }
import ./helpers/inspector { inspect }
import ./helpers/model { may_run }
import ./helpers/random_departments {
  quarter_hour, random_expected, random_newcomer, random_request, rush_some,
}

test "over a shift, no packed tray that was on time and hasn't changed becomes late" {
  set_time_limit(120s)
  var rng = random.new(each(0..40))
  shift_with_arrivals(edit rng, plan_count: 16, has_rush: each(false, true))
}

fn shift_with_arrivals(edit rng: Rng, plan_count: Int, has_rush: Bool) {
  var request = random_request(edit rng, 4, 2), planned = Plan {}, next_id = 0
  for _ in 0..plan_count {
    // The proof of rule 4 starts from this, so it has to be what following a plan really gives.
    invariant course.is_on_course(
      request.without_expected(),
      course.unchanged_part(request.without_expected(), planned),
    )

    if has_rush { rush_some(edit rng, edit request) }

    promised = promised_ids(request, planned)
    planned = plan(request, planned)
    inspect(request, planned)
    expect not planned.late.any(entry => promised.has(entry.tray_id))

    // Staff can't start a load that doesn't fit, so a larger tray means a new plan at once.
    for _ in 0..rng.between(1, 3) {
      start_loads(planned, edit request)
      request.now += quarter_hour
      if pack_some(edit rng, edit request) { break }
    }

    for _ in 0..rng.between(1, 3) {
      request.trays.push(
        if rng.chance(0.7) {
          random_expected(edit rng, next_id, request.now)
        } else {
          random_newcomer(edit rng, next_id, request.now)
        }
      )
      next_id += 1
    }
  }
}

// Starts each load whose time it is, with whichever of its trays are there.
fn start_loads(planned: Plan, edit request: Request) {
  for at, queue in planned.queues {
    for load in queue.loads.filter(load => load.starts_at == request.now) {
      present = packed_trays(request, load).map(((tray, _)) => tray.id)
      if present.is_empty() { continue }

      request.machines[at].free_at = load.ends_at
      request.trays.retain(tray => not present.has(tray.id))
    }
  }
}

// Packs, puts off or cancels some of the expected trays. Returns whether any came larger.
fn pack_some(edit rng: Rng, edit request: Request) -> Bool {
  var has_grown = false
  request.trays.retain(tray => not tray.is_expected or not rng.chance(0.03))
  for edit tray in request.trays {
    if not tray.is_expected { continue }

    if rng.chance(if tray.waiting_since <= request.now { 0.6 } else { 0.1 }) {
      (tray.is_expected, tray.waiting_since) = (false, request.now)
      if rng.chance(0.3) {
        tray.grams += 1_000 * rng.below(4)
        tray.space.width_mm += 100 * rng.below(3)
        has_grown = true
      }
    } else if rng.chance(0.1) {
      tray.waiting_since += quarter_hour
    }
  }

  has_grown
}

// The packed trays that the plan had on time, and that haven't changed.
fn promised_ids(request: Request, planned: Plan) -> Set<Int> {
  var promised = Set<Int>()
  for at, queue in planned.queues {
    machine = request.machines[at]
    for load in queue.loads {
      present = packed_trays(request, load)
      shelves = present.map(((_, place)) => Int(place.shelf))
      fits =
        may_run(machine, machine.cycles[load.cycle_index], present.map(pair => pair.0), shelves)
      for (tray, place) in present {
        has_changed = place.is_expected and (tray.waiting_since > load.starts_at or not fits)
        if load.ready_at <= tray.deadline and not has_changed { promised.add(tray.id) }
      }
    }
  }

  promised
}

fn packed_trays(request: Request, load: Load) -> List<(Tray, Placement)> {
  var present = List<(Tray, Placement)>()
  for place in load.placements {
    tray = request.trays.first_where(tray => tray.id == place.tray_id) else continue
    if not tray.is_expected { present.push((tray, place)) }
  }

  present
}
