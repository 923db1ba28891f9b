// What a rush mark may do, judged by comparing calls in random departments.

import random { Rng }
import ../planner/plans { Plan }
import ../planner/request { Request, Tray }
import ../planner/samples { minute, tray }
import ../sterilizer { plan }
import ./helpers/inspector { inspect }
import ./helpers/model { still_on_time }
import ./helpers/random_departments { disrupt, leave_little_spare, random_request, rush_some }
import ./helpers/reading { is_rush, on_time_ids, rush_rank }
import ./helpers/small_department { policy, three_wide }

test "with no previous plan, rush trays are no worse off than with all others left out" {
  set_time_limit(120s)
  var rng = random.new(each(0..300)), request = crowded_request(edit rng)
  for edit one in request.trays { one.is_rush = rng.chance(0.7) }

  made = plan(request)
  inspect(request, made)
  alone = plan(Request { ..request, trays: request.trays.filter(is_rush) })
  expect_no_worse_off(request, made, than: alone)
}

test "rush trays are no worse off than with no tray marked" {
  set_time_limit(120s)
  var rng = random.new(each(0..300))
  (request, first) = with_rush_arrivals(edit rng)
  previous = each(first, Plan {})
  made = plan(request, previous)
  inspect(request, made)
  expect_no_worse_off(request, made, than: plan(unmarked(request), previous))
}

test "nor than with no previous plan, if that would keep every promise" {
  set_time_limit(120s)
  var rng = random.new(each(0..300))
  (request, previous) = with_rush_arrivals(edit rng)
  afresh = plan(request)
  if on_time_ids(afresh).has_all(on_time_ids(previous)) {
    expect_no_worse_off(request, plan(request, previous), than: afresh)
  }
}

test "whatever goes wrong, a mark makes no tray late that the last plan can still have on time" (
  seed: u32,
) {
  set_time_limit(120s)
  var rng = random.new(seed), request = random_request(edit rng, 12, 3)
  previous = plan(request)
  leave_little_spare(edit rng, edit request, previous)
  disrupt(edit rng, edit request)
  request.trays[rng.below(12)].grams += 1_000 * rng.below(6)
  rush_some(edit rng, edit request)

  made = plan(request, previous)
  inspect(request, made)
  promised = still_on_time(request, previous)
  usual = plan(unmarked(request), previous)
  expect on_time_ids(made).has_all(promised.intersection(on_time_ids(usual)))

  // Keeping those promises mustn't leave the rush trays worse off than in the other two calls.
  afresh = plan(request)
  expect_no_worse_off(request, made, than: usual)
  if on_time_ids(afresh).has_all(promised) { expect_no_worse_off(request, made, than: afresh) }
}

// Returns a request whose last few trays are rush, and the plan from before those arrived.
fn with_rush_arrivals(edit rng: Rng) -> (Request, Plan) {
  var request = crowded_request(edit rng)
  known = request.trays.size - rng.between(1, 6)
  for edit one in request.trays[known..] { one.is_rush = true }
  (request, plan(Request { ..request, trays: request.trays[..known] }))
}

fn unmarked(request: Request) -> Request {
  Request { ..request, trays: request.trays.map(one => Tray { ..one, is_rush: false }) }
}

// Most of these have small machines with two cycles, and close deadlines. A better plan then often
// takes several moves at once, which the search can miss.
fn crowded_request(edit rng: Rng) -> Request {
  if rng.chance(0.3) {
    return random_request(edit rng, rng.between(10, 16), rng.between(1, 3))
  }

  trays = List.filled_by(rng.between(10, 16), id => Tray {
    ..tray(id, 30 * minute * rng.between(3, 11), rng.sample([1, 2], rng.between(1, 2))),
    needs_test: rng.chance(0.2),
  })

  machines = List.filled_by(rng.between(1, 2), id => three_wide(id))
  Request { now: 0, trays, machines, policy }
}

// Rule 12. Both plans are judged by the trays that are rush in this request.
fn expect_no_worse_off(request: Request, made: Plan, than: Plan) {
  expect rush_rank(request, times_without_waits(made))
    <= rush_rank(request, times_without_waits(than))
}

// When each tray would be ready if no load waited for more trays, by its id.
fn times_without_waits(made: Plan) -> Map<Int, Int> {
  var ready = Map<Int, Int>()
  for load in made.queues.flat_map(queue => queue.loads) {
    wait = load.starts_at - load.earliest_start
    for place in load.placements { ready[place.tray_id] = load.ready_at - wait }
  }

  ready
}
