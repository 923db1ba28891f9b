// Whether rush trays are as soon as any plan could have them, by an exhaustive search that calls
// none of the planner's code.

import random
import ../planner/plans { Plan }
import ../planner/request { Request, Tray }
import ../sterilizer { plan }
import ./helpers/inspector { inspect }
import ./helpers/model { PlainRun, fits_alone, soonest_alone, still_on_time, timed, ways_to_add }
import ./helpers/random_departments { disrupt, leave_little_spare, random_newcomer, random_request }
import ./helpers/reading { RushRank, is_rush, on_time_ids, ready_times, rush_rank }

test "with no previous plan, one rush tray is as soon as if it were alone" (seed: u32) {
  var rng = random.new(seed), request = random_request(edit rng, 16, rng.between(1, 3))
  request.trays[0].is_rush = true
  expect ready_times(plan(request)).get(request.trays[0].id)
    == soonest_alone(request, request.trays[0])
}

// The search isn't exact, so these two are fixed samples and not laws.
test "several rush trays are as soon as any plan could have them" {
  set_time_limit(120s)
  var rng = random.new(each(0..150)), request = random_request(edit rng, 10, 2)
  for at in 0..rng.between(2, 5) { request.trays[at].is_rush = true }
  expect_soonest(request, Plan {})
}

test "rush trays are as soon as they could be with the on-time trays kept on time" {
  set_time_limit(120s)
  var rng = random.new(each(0..300)), request = random_request(edit rng, 5, rng.between(1, 2))
  previous = plan(request)
  leave_little_spare(edit rng, edit request, previous)
  request.trays[0].is_rush = rng.chance(0.5)
  request.trays.push(Tray { ..random_newcomer(edit rng, 0, request.now), is_rush: true })
  expect_soonest(request, previous)
}

test "whatever goes wrong, a rush tray is as soon as if it were alone, unless a promise still binds" (
  seed: u32,
) {
  set_time_limit(120s)
  var rng = random.new(seed), request = random_request(edit rng, 12, 3)
  previous = plan(request)
  disrupt(edit rng, edit request)
  request.trays[0].is_rush = true
  made = plan(request, previous)
  inspect(request, made)
  expect ready_times(made).get(request.trays[0].id) == soonest_alone(request, request.trays[0])
    or not could_go_first(request, previous)
}

// Whether the first tray would be as soon as if it were alone, in a load of its own ahead of some
// machine's planned ones, and make none late that would still have been on time.
fn could_go_first(request: Request, previous: Plan) -> Bool {
  rush = request.trays[0]
  promised = still_on_time(request, previous)
  for machine in request.machines {
    for cycle in 0..machine.cycles.size {
      if not fits_alone(machine, machine.cycles[cycle], rush) { continue }

      own = timed(request, machine, [PlainRun { cycle, trays: [0] }])[0]
      var jumped = copy previous
      for edit queue in jumped.queues {
        for edit load in queue.loads { load.placements.retain(place => place.tray_id != rush.id) }
        if queue.machine_id == machine.id { queue.loads.insert(0, own) }
      }

      if soonest_alone(request, rush) == own.ready_at
          and still_on_time(request, jumped).has_all(promised) {
        return true
      }
    }
  }

  false
}

fn expect_soonest(request: Request, previous: Plan) {
  made = plan(request, previous)
  inspect(request, made)
  ready = ready_times(made)
  promised = on_time_ids(previous)
  expect not made.late.any(late => promised.has(late.tray_id))

  // Any other tray can go after all of these.
  var trays = List<Size>()
  for at, tray in request.trays {
    if ready.has(tray.id) and (is_rush(tray) or promised.has(tray.id)) { trays.push(at) }
  }

  idle = List.filled(request.machines.size, List<PlainRun>())
  expect best_rank(request, promised, idle, trays) == rush_rank(request, ready)
}

// Tries every place for each of the trays that are left. Returns none if each way makes a promised
// tray late. Adding a tray makes no other sooner.
fn best_rank(
  request: Request,
  promised: Set<Int>,
  queues: [List<PlainRun>],
  left: [Size],
) -> RushRank? {
  var ready = Map<Int, Int>()
  for on, machine in request.machines {
    for load in timed(request, machine, queues[on]) {
      for place in load.placements {
        is_late = load.ready_at > request.trays[place.tray_index].deadline
        if is_late and promised.has(place.tray_id) { return none }
        ready[place.tray_id] = load.ready_at
      }
    }
  }

  next = left.first() else return rush_rank(request, ready)
  ways = ways_to_add(request, queues, next)
  ways.filter_map(way => best_rank(request, promised, way, left[1..])).min()
}
