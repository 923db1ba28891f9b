// Whether each plan had a reason to move the trays that it did, in random departments. Like the
// inspector, the judge of that calls none of the planner's code, but for the plan with no expected
// trays, which the rules refer to.

import random { Rng }
import ../planner/plans { Load, Plan }
import ../planner/request { Machine, Request, Tray }
import ../sterilizer { plan }
import ./helpers/inspector { inspect, late_if_allowed }
import ./helpers/model { PlainRun, may_run, timed }
import ./helpers/random_departments {
  amended, expect_some, follow, quarter_hour, random_expected, random_newcomer, random_request,
  reorder, rush_some,
}
import ./helpers/reading { is_overdue, is_rush, late_ids, latest_allowed, ready_times, rush_rank }

// The index of a load's cycle, and of each of its trays and that tray's shelf. The trays on a shelf
// are in order from the left.
data Cart { cycle: Size, places: List<(Size, Size)> }

// Each machine's loads, in order.
type Layout = List<List<Cart>>

test "asking again gives the same plan, or a better one, or one that a rule requires" (seed: u32) {
  set_time_limit(120s)
  var rng = random.new(seed), request = random_request(edit rng, rng.below(14), rng.between(1, 3))
  expect_some(edit rng, edit request)
  if each(false, true) { rush_some(edit rng, edit request) }

  first = plan(request)
  second = plan(request, first)
  inspect(request, second)
  if best_without_moving(request, first) is some(staying) {
    expect second == first or rank(request, first, left_of(request, second)) < staying
  }
}

// No rule excuses moving for ever. Each tray has two just like it, so that many plans tie.
test "asking again and again comes to rest" {
  set_time_limit(120s)
  var rng = random.new(each(0..400)), request = random_request(edit rng, 6, rng.between(1, 2))
  expect_some(edit rng, edit request)
  if each(false, true) { rush_some(edit rng, edit request) }

  request.trays =
    request.trays.flat_map(tray => [0, 1, 2].map(twin => Tray { ..tray, id: 3 * tray.id + twin }))

  var seen = List<Plan>(), last = plan(request)
  while seen.last() != last {
    expect not seen.has(last)
    seen.push(last)
    last = plan(request, last)
  }
}

// With two new trays the search isn't exact, so this is a fixed sample and not a law.
test "over a shift, trays move only for a better plan, or when a rule requires it" {
  set_time_limit(120s)
  var rng = random.new(each(0..60)), request = random_request(edit rng, 8, rng.between(1, 3))
  expect_some(edit rng, edit request)

  has_rush = each(false, true)
  var previous = plan(request), judged = 0
  for step in 0..12 {
    change_something(edit rng, edit request, previous, new_id: 2 * step)
    for edit tray in request.trays {
      if has_rush and rng.chance(0.1) { tray.is_rush = not tray.is_rush }
    }

    made = plan(request, previous)
    inspect(request, made)
    if best_without_moving(request, previous) is some(staying) {
      judged += 1
      expect keeps_places(request, previous, made)
        or rank(request, previous, left_of(request, made)) < staying
    }

    previous = made
  }

  expect judged > 0
}

// Fitting several in is a search, so this is a fixed sample too.
test "however many trays arrive, the others move only for a plan that beats every fit" {
  set_time_limit(120s)
  var rng = random.new(each(0..300)), request = random_request(edit rng, rng.between(1, 9), 2)

  // Plans often tie when the machines are alike.
  if rng.chance(0.5) {
    request.machines[1] = Machine { ..request.machines[0], id: 1 }
  }

  has_expected = each(false, true)
  if has_expected { expect_some(edit rng, edit request) }

  previous = plan(request)
  for id in 0..rng.between(2, 3) {
    request.trays.push(
      if has_expected and rng.chance(0.3) {
        random_expected(edit rng, id, request.now)
      } else {
        Tray { ..random_newcomer(edit rng, id, request.now), is_rush: rng.chance(0.1) }
      }
    )
  }

  made = plan(request, previous)
  inspect(request, made)
  if not keeps_places(request, previous, made)
      and best_without_moving(request, previous) is some(staying) {
    expect rank(request, previous, left_of(request, made)) < staying
  }
}

fn change_something(edit rng: Rng, edit request: Request, previous: Plan, new_id: Int) {
  later = request.now + 5 * 60 * rng.below(4)
  if rng.chance(0.7) { follow(previous, edit request, until: later) } else { request.now = later }

  request.trays.retain(_ => not rng.chance(0.02))
  for edit tray in request.trays {
    if rng.chance(0.02) { tray = amended(edit rng, tray, later) }
    if not tray.is_expected { continue }

    if rng.chance(if tray.waiting_since <= later { 0.6 } else { 0.05 }) {
      (tray.is_expected, tray.waiting_since) = (false, later)
      if rng.chance(0.3) { tray.space.width_mm = 100 * rng.between(1, 4) }
    } else if rng.chance(0.1) {
      tray.waiting_since += quarter_hour
    }
  }

  for id in new_id..new_id + rng.below(3) {
    request.trays.push(
      if rng.chance(0.7) {
        random_expected(edit rng, id, later)
      } else {
        random_newcomer(edit rng, id, later)
      }
    )
  }

  reorder(edit rng, edit request)
}

// Whether the trays of both plans are in the same loads and places, with the loads in the same
// order.
fn keeps_places(request: Request, previous: Plan, made: Plan) -> Bool {
  known = ready_times(previous)
  others = Request { ..request, trays: request.trays.filter(tray => known.has(tray.id)) }
  left_of(others, made) == left_of(others, previous)
}

// What's left of a plan, with the trays that are in the request and aren't overdue.
fn left_of(request: Request, made: Plan) -> Layout {
  request.machines.map(machine => {
    queue = made.queues.first_where(one => one.machine_id == machine.id) else panic("it's listed")
    queue.loads.map(load => cart_of(request, machine, load)).filter(cart => cart.places.size > 0)
  })
}

fn cart_of(request: Request, machine: Machine, load: Load) -> Cart {
  cycle = machine.cycles.find_where(cycle => cycle.id == load.cycle_id) else panic("it's listed")
  var places = List<(Size, Size)>()
  for place in load.placements.sorted_by(place => (place.shelf, place.offset_mm)) {
    index = request.trays.find_where(tray => tray.id == place.tray_id) else continue
    if not is_overdue(request, request.trays[index]) { places.push((index, place.shelf)) }
  }

  Cart { cycle, places }
}

// What README.md says that the planner prefers, in its order. Lower is better.
type Rank = (Int, Int, Int, Int, Int, Int, Int, Int)

// The rank of the best plan that moves no tray, or none if each of them breaks a rule, or what's
// left of the previous plan does. With none expected, a tray that has changed may move anyway.
fn best_without_moving(request: Request, previous: Plan) -> Rank? {
  has_expected = request.trays.any(tray => tray.is_expected)
  loads = previous.queues.flat_map(queue => queue.loads)
  had_expected = loads.any(load => load.placements.any(place => place.is_expected))
  if not has_expected
      and not had_expected
      and loads.any(load => has_changed(request, previous, load)) {
    return none
  }

  left = left_of(request, previous)
  if not all_fit(request, left) { return none }
  if late_if_allowed(request, runs_of(left), limits: Map<Int, Int>()) is none { return none }

  var ways: List<Layout> = [left]
  known = ready_times(previous)
  for index, tray in request.trays {
    if known.has(tray.id) or is_overdue(request, tray) { continue }

    with_it = ways.flat_map(way => ways_to_add(request, way, index))
    if not with_it.is_empty() { ways = with_it }
  }

  // With none expected, the only rule that's left is that trays stay on time.
  if not has_expected {
    return ways.map(way => rank(request, previous, way)).filter(found => found.2 == 0).min()
  }

  packed = Request { ..request, trays: request.trays.filter(tray => not tray.is_expected) }
  alone = plan(packed, previous)
  limits = latest_allowed(packed, alone)
  ways
    .filter(way => late_if_allowed(request, runs_of(way), limits) is not none)
    .filter(way => is_as_late_as(request, way, alone))
    .map(way => rank(request, previous, way))
    .min()
}

// Whether one of the load's trays now needs a test, or was on time and is now due sooner than it's
// ready.
fn has_changed(request: Request, previous: Plan, load: Load) -> Bool {
  request.trays.any(tray => {
    was_late = previous.late.any(entry => entry.tray_id == tray.id)
    load.placements.any(place => place.tray_id == tray.id)
      and ((tray.needs_test and not load.is_tested)
        or (tray.deadline < load.ready_at and not was_late))
  })
}

fn ways_to_add(request: Request, layout: Layout, tray: Size) -> List<Layout> {
  var ways = List<Layout>()
  for on, machine in request.machines {
    for shelf in 0..machine.shelves.size {
      for at in 0..layout[on].size {
        var joined = copy layout
        joined[on][at].places.push((tray, shelf))
        if fits(request, machine, joined[on][at]) { ways.push(joined) }
      }

      for cycle in 0..machine.cycles.size {
        cart = Cart { cycle, places: [(tray, shelf)] }
        if not fits(request, machine, cart) { continue }

        for at in 0..=layout[on].size {
          var alone = copy layout
          alone[on].insert(at, cart)
          ways.push(alone)
        }
      }
    }
  }

  ways
}

fn all_fit(request: Request, layout: Layout) -> Bool {
  for on, machine in request.machines {
    if not layout[on].all(cart => fits(request, machine, cart)) { return false }
  }

  true
}

fn fits(request: Request, machine: Machine, cart: Cart) -> Bool {
  trays = cart.places.map(((index, _)) => request.trays[index])
  may_run(machine, machine.cycles[cart.cycle], trays, cart.places.map(((_, shelf)) => Int(shelf)))
}

// Whether each tray that's rush or late in the plan of the packed trays alone has the same time
// here.
fn is_as_late_as(request: Request, layout: Layout, alone: Plan) -> Bool {
  ready = ready_by_id(request, layout)
  ready_alone = ready_times(alone)
  alone.late.all(entry => entry.outlook is not :ready_at(time) or ready.get(entry.tray_id) == time)
    and request.trays.all(
      tray => not is_rush(tray) or ready.get(tray.id) == ready_alone.get(tray.id)
    )
}

fn rank(request: Request, previous: Plan, layout: Layout) -> Rank {
  ready = ready_by_id(request, layout)
  known = ready_times(previous)
  trays = request.trays.filter(tray => ready.has(tray.id))
  late = trays.filter(tray => ready[tray.id] > tray.deadline)
  was_late = late_ids(previous)
  (late_rush_trays, rush_total) = rush_rank(request, ready)
  (
    late_rush_trays,
    rush_total,
    late.count(tray => not tray.is_expected and known.has(tray.id) and not was_late.has(tray.id)),
    late.size,
    late.sum(tray => ready[tray.id] - tray.deadline),
    trays.count(tray => ready[tray.id] + request.policy.margin_seconds > tray.deadline),
    layout.sum(queue => queue.size),
    ready.values().sum(),
  )
}

// When each tray is ready, if no load waits for more trays.
fn ready_by_id(request: Request, layout: Layout) -> Map<Int, Int> {
  var ready = Map<Int, Int>()
  for on, runs in runs_of(layout) {
    for load in timed(request, request.machines[on], runs) {
      for place in load.placements { ready[place.tray_id] = load.ready_at }
    }
  }

  ready
}

fn runs_of(layout: Layout) -> List<List<PlainRun>> {
  layout.map(queue => queue.map(cart => PlainRun {
    cycle: cart.cycle,
    trays: cart.places.map(((index, _)) => index),
  }))
}
