// Staff load their carts from the plan, so a tray keeps its place unless moving it gains something.
// Each machine here takes three trays. A time such as 8_20 is 08:20.

import ../planner/plans { LateTray, Load, Placement, Plan, Queue }
import ../planner/request { Cycle, Downtime, Machine, Millimeters, Policy, Request, Tray }
import ../planner/samples { hour, minute, shelf, space, steam, tray }
import ../sterilizer { plan }
import ./helpers/inspector { inspect }
import ./helpers/reading { ready_times }

const cycle_a = steam
const cycle_b = Cycle { ..steam, id: 2 }
const policy = Policy { max_wait_seconds: 2 * hour, margin_seconds: 10 * minute, full_percent: 100 }

fn at(clock: Int) -> Int { clock / 100 * hour + clock % 100 * minute }

fn packed(id: Int, due: Int = 16_00, width: Millimeters = 200, since: Int = 8_00) -> Tray {
  Tray { ..tray(id, at(due)), space: space(width), waiting_since: at(since) }
}

fn expected(id: Int, since: Int, due: Int = 16_00, width: Millimeters = 200) -> Tray {
  Tray { ..packed(id, due, width, since), is_expected: true }
}

fn for_b(one: Tray) -> Tray { Tray { ..one, cycles: [cycle_b.id] } }

fn for_either(one: Tray) -> Tray { Tray { ..one, cycles: [cycle_a.id, cycle_b.id] } }

fn tested(one: Tray) -> Tray { Tray { ..one, needs_test: true } }

fn department(machine_count: Size, trays: [Tray], now: Int = 8_00) -> Request {
  machines = List.filled_by(machine_count, on => Machine {
    id: on + 1,
    cycles: [cycle_a, cycle_b],
    shelves: [shelf],
  })

  Request { now: at(now), trays, machines, policy }
}

fn planned(request: Request, previous: Plan = Plan {}) -> Plan {
  made = plan(request, previous)
  inspect(request, made)
  made
}

// Each machine's loads, with their trays from left to right.
fn rows(made: Plan) -> List<List<List<Int>>> {
  made.queues.map(
    queue => queue.loads.map(
      load => load.placements.sorted_by(place => place.offset_mm).map(place => place.tray_id)
    )
  )
}

fn starts(made: Plan) -> List<Int> {
  made.queues.flat_map(queue => queue.loads.map(load => load.starts_at))
}

fn three_and(fourth: Tray, now: Int = 8_00) -> Request {
  department(1, [packed(1), packed(2), packed(3), fourth], now)
}

fn one_held_load() -> Request { three_and(expected(4, 8_30, 10_10)) }

fn two_held_loads() -> Request {
  department(2, [packed(1), expected(2, 8_10), expected(3, 8_20), expected(4, 8_30, 11_00)])
}

test "asking again swaps no trays between loads" {
  first = planned(one_held_load())
  expect rows(first)[0].map(row => (row.size, row.has(4))) == [(3, true), (1, false)]
  expect starts(first) == [at(8_30), at(10_00)]

  var last = first
  for _ in 0..5 {
    last = planned(one_held_load(), last)
    expect last == first
  }
}

test "asking again swaps no loads between machines" {
  first = planned(two_held_loads())
  expect rows(first).map(queue => queue.map(row => row.sorted())).sorted() == [[[1, 2]], [[3, 4]]]

  var last = first
  for _ in 0..5 {
    last = planned(two_held_loads(), last)
    expect last == first
  }
}

// Alone, trays 5 to 7 would share a load. It's no gain to run one late tray before another.
test "asking again swaps no trays that are late" {
  late = [1, 2, 3, 4].map(id => packed(id, 9_00, width: 600))
  narrow = [5, 6, 7].map(id => packed(id, 20_00))
  wide = [8, 9, 10].map(id => expected(id, 9_00, 20_00, width: 400))
  request = department(1, late + narrow + wide)
  first = planned(request)
  expect first.late.map(entry => entry.tray_id) == [1, 2, 3, 4] and starts(first).size == 7
  expect planned(request, first) == first
}

test "asking again makes no tray late" {
  request = department(2, [
    packed(1, 9_40),
    packed(2, 9_40),
    packed(3, 10_30),
    packed(4, 10_30, width: 400),
    packed(5, 11_00),
    expected(6, 8_20, 9_50),
    expected(7, 9_00, 10_40),
    expected(8, 9_30, 12_30, width: 600),
    for_b(expected(9, 9_30, 11_10)),
  ])

  previous = written(request, [
    [([1, 2, 3], 8_00), ([5, 7], 9_00), ([8], 10_00)],
    [([4, 6], 8_20), ([9], 9_30)],
  ])

  inspect(request, previous)
  expect planned(request, previous).late.is_empty()
}

// A plan with none late, from each load's trays and start. Tray 1 has to be the request's first.
fn written(request: Request, queues: [List<(List<Int>, Int)>]) -> Plan {
  Plan {
    queues: List.filled_by(queues.size, on => Queue {
      machine_id: on + 1,
      loads: queues[on].map(((ids, start)) => written_load(request, ids, at(start))),
    }),
  }
}

fn written_load(request: Request, ids: [Int], start: Int) -> Load {
  trays = ids.map(id => request.trays[id - 1])
  placements = List.filled_by(ids.size, next => Placement {
    tray_id: ids[next],
    tray_index: ids[next] - 1,
    shelf: 0,
    offset_mm: trays[..next].sum(one => Int(one.space.width_mm)),
    is_expected: trays[next].is_expected,
  })

  Load {
    cycle_id: trays[0].cycles[0],
    cycle_index: trays[0].cycles[0] - 1,
    placements,
    grams: trays.sum(one => Int(one.grams)),
    is_tested: false,
    earliest_start: start,
    starts_at: start,
    start_reason: :another_load_follows,
    ends_at: start + hour,
    ready_at: start + 90 * minute,
  }
}

test "no tray moves as time passes, or when the expected one is packed" {
  first = planned(one_held_load())
  var last = first
  for now in 8_01..=8_29 {
    last = planned(Request { ..one_held_load(), now: at(now) }, last)
    expect rows(last) == rows(first)
  }

  expect rows(planned(three_and(packed(4, 10_10, since: 8_30), 8_30), last)) == rows(first)
}

test "no tray moves when an expected one slips" {
  first = planned(one_held_load())
  made = planned(three_and(expected(4, 8_35, 10_10), 8_20), first)
  expect rows(made) == rows(first)
  expect starts(made)[0] == at(8_35) and made.queues[0].loads[0].ready_at == at(10_05)
}

test "no tray moves when an expected one is packed late, before its load has started" {
  still_expected: List<Tray> = each([], [for_b(expected(5, 14_00, 18_00))])
  var request = one_held_load()
  request.trays.extend(still_expected)
  first = planned(request)

  request.now = at(8_32)
  request.trays[3] = packed(4, 10_10, since: 8_32)
  expect rows(planned(request, first)) == rows(first)
}

test "when a tray is overdue, the others close up" {
  request = department(1, [expected(1, 8_10, 10_00), expected(2, 8_20), expected(3, 8_20)])
  previous = written(request, [[([3, 1, 2], 8_20)]])
  expect rows(planned(Request { ..request, now: at(8_10) }, previous)) == [[[3, 2]]]
}

test "a tray that's announced for later moves no other" {
  var request = two_held_loads()
  first = planned(request)
  request.trays.push(for_b(expected(5, 14_00, 18_00)))
  made = planned(request, first)
  expect rows(made).map(queue => queue.filter(row => row != [5])) == rows(first)
  expect rows(made).any(queue => queue.has([5]))
}

test "two new trays don't send a planned one to a machine that's just like its own" {
  var request = department(2, [tested(for_b(packed(1)))])
  first = planned(request)
  expect rows(first) == [[[1]], []]

  request.trays.extend([for_either(packed(2, 10_00)), for_b(packed(3, 12_00))])
  made = planned(request, first)
  expect rows(made).map(queue => queue.map(row => row.sorted())) == [[[1]], [[2, 3]]]
  expect starts(made) == [at(10_00), at(8_20)]
  expect ready_times(made) == Map.of_pairs([(1, at(12_00)), (2, at(9_50)), (3, at(9_50))])
}

test "two new trays don't make a late one later for nothing" {
  var request = department(1, [
    tested(packed(1, 11_00)),
    for_either(packed(2, 12_00)),
    for_b(packed(3, 12_00)),
    for_either(packed(4, 11_00)),
    for_either(packed(5, 11_00)),
    packed(6, 10_00),
    for_either(packed(7, 11_00)),
    for_b(packed(8, 10_00)),
  ])

  first = planned(request)
  expect rows(first) == [[[6, 1, 4], [8, 5, 7], [3, 2]]]

  request.trays.extend([tested(for_b(packed(9, 10_00))), for_either(packed(10, 12_00))])
  made = planned(request, first)
  expect rows(made) == [[[6, 1, 4], [8, 5, 7], [3, 2, 10], [9]]]
  expect made.late.map(entry => entry.outlook) == [:ready_at(at(10_30)), :ready_at(at(13_00))]
}

test "trays are regrouped when one is withdrawn, if that saves a load" {
  var request = two_held_loads()
  first = planned(request)
  request.trays.retain(one => one.id != 4)
  made = planned(request, first)
  expect rows(made).flat_map(queue => queue.map(row => row.sorted())) == [[1, 2, 3]]
  expect starts(made) == [at(8_20)]
}

test "trays are regrouped when a packed one would otherwise give way to an expected one" {
  var request = one_held_load()
  first = planned(request)
  request.trays[rows(first)[0][1][0] - 1].deadline = at(10_00)
  made = planned(request, first)
  expect rows(made)[0].map(row => row.sorted()) == [[1, 2, 3], [4]]
  expect starts(made) == [at(8_00), at(9_00)]
  expect made.late == [LateTray { tray_id: 4, tray_index: 3, outlook: :ready_at(at(10_30)) }]
}

test "no tray stays on a machine that's down for a week, even if it's late on any other" {
  set_time_limit(120s)
  var request = department(12, List.filled_by(1_200, id => packed(id + 1)))
  first = planned(request)
  request.machines[0].downtime = [Downtime { from: at(8_00), until: at(8_00) + 7 * 24 * hour }]
  made = planned(request, first)
  expect rows(made)[0] == []
  expect ready_times(made).values().max() == 24 * hour + at(21_30)
}
