// Staff load their carts from the plan, so a tray keeps its place unless moving it gains something.
// These examples are in the small department.

import ../planner/plans { LateTray, Load, Placement, Plan, Queue }
import ../planner/request { Downtime, Request, Tray }
import ../planner/samples { hour, minute }
import ./helpers/inspector { inspect }
import ./helpers/reading { ready_times }
import ./helpers/small_department {
  at, department, expected, for_b, for_either, full_load, idle_machines, inspected_plan, packed,
  tested, with_width,
}

// Each machine's loads, with their trays from left to right.
fn rows(made: Plan) -> List<List<List<Int>>> {
  made.queues.map(
    queue => queue.loads.map(
      load => load.placements.sorted_by(place => place.offset_mm).map(place => place.tray_id)
    )
  )
}

fn starts(made: Plan) -> List<Int> {
  made.queues.flat_map(queue => queue.loads.map(load => load.starts_at))
}

fn three_and(fourth: Tray, now: Int = 8_00) -> Request { department(full_load() + [fourth], now) }

fn one_held_load() -> Request { three_and(expected(4, since: 8_30, due: 10_10)) }

fn two_held_loads() -> Request {
  department(
    [
      packed(1),
      expected(2, since: 8_10),
      expected(3, since: 8_20),
      expected(4, since: 8_30, due: 11_00),
    ],
    machines: idle_machines(2),
  )
}

test "asking again swaps no trays between loads" {
  first = inspected_plan(one_held_load())
  expect rows(first)[0].map(row => (row.size, row.has(4))) == [(3, true), (1, false)]
  expect starts(first) == [at(8_30), at(10_00)]

  var last = first
  for _ in 0..5 {
    last = inspected_plan(one_held_load(), last)
    expect last == first
  }
}

test "asking again swaps no loads between machines" {
  first = inspected_plan(two_held_loads())
  expect rows(first).map(queue => queue.map(row => row.sorted())).sorted() == [[[1, 2]], [[3, 4]]]

  var last = first
  for _ in 0..5 {
    last = inspected_plan(two_held_loads(), last)
    expect last == first
  }
}

// Alone, trays 5 to 7 would share a load. It's no gain to run one late tray before another.
test "asking again swaps no trays that are late" {
  late = [1, 2, 3, 4].map(id => with_width(packed(id, due: 9_00), 900))
  narrow = [5, 6, 7].map(id => packed(id, due: 20_00))
  wide = [8, 9, 10].map(id => with_width(expected(id, since: 9_00, due: 20_00), 600))
  request = department(late + narrow + wide)
  first = inspected_plan(request)
  expect first.late.map(entry => entry.tray_id) == [1, 2, 3, 4] and starts(first).size == 7
  expect inspected_plan(request, first) == first
}

test "asking again makes no tray late" {
  request = department(
    [
      packed(1, due: 9_40),
      packed(2, due: 9_40),
      packed(3, due: 10_30),
      with_width(packed(4, due: 10_30), 600),
      packed(5, due: 11_00),
      expected(6, since: 8_20, due: 9_50),
      expected(7, since: 9_00, due: 10_40),
      with_width(expected(8, since: 9_30, due: 12_30), 900),
      for_b(expected(9, since: 9_30, due: 11_10)),
    ],
    machines: idle_machines(2),
  )

  previous = written(request, [
    [([1, 2, 3], 8_00), ([5, 7], 9_00), ([8], 10_00)],
    [([4, 6], 8_20), ([9], 9_30)],
  ])

  inspect(request, previous)
  expect inspected_plan(request, previous).late.is_empty()
}

// A plan with none late, from each load's trays and start. Tray 1 has to be the request's first.
fn written(request: Request, queues: [List<(List<Int>, Int)>]) -> Plan {
  Plan {
    queues: List.filled_by(queues.size, on => Queue {
      machine_id: on + 1,
      loads: queues[on].map(((ids, start)) => written_load(request, ids, at(start))),
    }),
  }
}

fn written_load(request: Request, ids: [Int], start: Int) -> Load {
  trays = ids.map(id => request.trays[id - 1])
  placements = List.filled_by(ids.size, next => Placement {
    tray_id: ids[next],
    tray_index: ids[next] - 1,
    shelf: 0,
    offset_mm: trays[..next].sum(one => Int(one.space.width_mm)),
    is_expected: trays[next].is_expected,
  })

  Load {
    cycle_id: trays[0].cycles[0],
    cycle_index: trays[0].cycles[0] - 1,
    placements,
    grams: trays.sum(one => Int(one.grams)),
    is_tested: false,
    earliest_start: start,
    starts_at: start,
    start_reason: :another_load_follows,
    ends_at: start + hour,
    ready_at: start + 90 * minute,
  }
}

test "no tray moves as time passes, or when the expected one is packed" {
  first = inspected_plan(one_held_load())
  var last = first
  for now in 8_01..=8_29 {
    last = inspected_plan(Request { ..one_held_load(), now: at(now) }, last)
    expect rows(last) == rows(first)
  }

  expect rows(inspected_plan(three_and(packed(4, since: 8_30, due: 10_10), 8_30), last))
    == rows(first)
}

test "no tray moves when an expected one slips" {
  first = inspected_plan(one_held_load())
  made = inspected_plan(three_and(expected(4, since: 8_35, due: 10_10), 8_20), first)
  expect rows(made) == rows(first)
  expect starts(made)[0] == at(8_35) and made.queues[0].loads[0].ready_at == at(10_05)
}

test "no tray moves when an expected one is packed late, before its load has started" {
  still_expected: List<Tray> = each([], [for_b(expected(5, since: 14_00, due: 18_00))])
  var request = one_held_load()
  request.trays.extend(still_expected)
  first = inspected_plan(request)

  request.now = at(8_32)
  request.trays[3] = packed(4, since: 8_32, due: 10_10)
  expect rows(inspected_plan(request, first)) == rows(first)
}

test "when a tray is overdue, the others close up" {
  request = department([
    expected(1, since: 8_10, due: 10_00),
    expected(2, since: 8_20),
    expected(3, since: 8_20),
  ])
  previous = written(request, [[([3, 1, 2], 8_20)]])
  expect rows(inspected_plan(Request { ..request, now: at(8_10) }, previous)) == [[[3, 2]]]
}

test "a tray that's announced for later moves no other" {
  var request = two_held_loads()
  first = inspected_plan(request)
  request.trays.push(for_b(expected(5, since: 14_00, due: 18_00)))
  made = inspected_plan(request, first)
  expect rows(made).map(queue => queue.filter(row => row != [5])) == rows(first)
  expect rows(made).any(queue => queue.has([5]))
}

test "two new trays don't send a planned one to a machine that's just like its own" {
  var request = department([tested(for_b(packed(1)))], machines: idle_machines(2))
  first = inspected_plan(request)
  expect rows(first) == [[[1]], []]

  request.trays.extend([for_either(packed(2, due: 10_00)), for_b(packed(3, due: 12_00))])
  made = inspected_plan(request, first)
  expect rows(made).map(queue => queue.map(row => row.sorted())) == [[[1]], [[2, 3]]]
  expect starts(made) == [at(10_00), at(8_20)]
  expect ready_times(made) == Map.of_pairs([(1, at(12_00)), (2, at(9_50)), (3, at(9_50))])
}

test "two new trays don't make a late one later for nothing" {
  var request = department([
    tested(packed(1, due: 11_00)),
    for_either(packed(2, due: 12_00)),
    for_b(packed(3, due: 12_00)),
    for_either(packed(4, due: 11_00)),
    for_either(packed(5, due: 11_00)),
    packed(6, due: 10_00),
    for_either(packed(7, due: 11_00)),
    for_b(packed(8, due: 10_00)),
  ])

  first = inspected_plan(request)
  expect rows(first) == [[[6, 1, 4], [8, 5, 7], [3, 2]]]

  request.trays.extend([tested(for_b(packed(9, due: 10_00))), for_either(packed(10, due: 12_00))])
  made = inspected_plan(request, first)
  expect rows(made) == [[[6, 1, 4], [8, 5, 7], [3, 2, 10], [9]]]
  expect made.late.map(entry => entry.outlook) == [:ready_at(at(10_30)), :ready_at(at(13_00))]
}

test "trays are regrouped when one is withdrawn, if that saves a load" {
  var request = two_held_loads()
  first = inspected_plan(request)
  request.trays.retain(one => one.id != 4)
  made = inspected_plan(request, first)
  expect rows(made).flat_map(queue => queue.map(row => row.sorted())) == [[1, 2, 3]]
  expect starts(made) == [at(8_20)]
}

test "trays are regrouped when a packed one would otherwise give way to an expected one" {
  var request = one_held_load()
  first = inspected_plan(request)
  request.trays[rows(first)[0][1][0] - 1].deadline = at(10_00)
  made = inspected_plan(request, first)
  expect rows(made)[0].map(row => row.sorted()) == [[1, 2, 3], [4]]
  expect starts(made) == [at(8_00), at(9_00)]
  expect made.late == [LateTray { tray_id: 4, tray_index: 3, outlook: :ready_at(at(10_30)) }]
}

test "no tray stays on a machine that's down for a week, even if it's late on any other" {
  set_time_limit(120s)
  var request = department(List.filled_by(1_200, id => packed(id + 1)), machines: idle_machines(12))
  first = inspected_plan(request)
  request.machines[0].downtime = [Downtime { from: at(8_00), until: at(8_00) + 7 * 24 * hour }]
  made = inspected_plan(request, first)
  expect rows(made)[0] == []
  expect ready_times(made).values().max() == 24 * hour + at(21_30)
}
