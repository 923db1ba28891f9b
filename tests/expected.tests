// Trays that are still on their way, in the small department.

import ../planner/plans { LateTray, Obstacle, Plan, StartReason }
import ../planner/request { Downtime, Machine, Tray }
import ../planner/samples { hour }
import ./helpers/reading { late_ids }
import ./helpers/small_department {
  at, expected, for_b, full_load, idle_machines, packed, planned, tested, three_wide, timetable,
  with_width,
}

test "an expected tray whose time has come is in no load, and is listed as overdue" {
  made = planned([for_b(expected(4, since: each(8_20, 7_00), due: 10_00))] + full_load(), now: 8_20)
  expect timetable(made) == "[1, 2, 3] 8:20-9:50"
  expect made.late == [LateTray { tray_id: 4, tray_index: 0, outlook: :unplanned(:overdue) }]
}

test "an overdue tray that no machine could take is given that reason" {
  (stuck, obstacle) = each(
    (Tray { ..expected(4, since: 8_20), cycles: [9] }, Obstacle.no_machine_runs_its_cycles),
    (with_width(expected(4, since: 8_20), 901), Obstacle.no_shelf_suits_it),
  )

  expect planned(full_load() + [stuck], now: 8_20).late
    == [LateTray { tray_id: 4, tray_index: 3, outlook: :unplanned(obstacle) }]
}

fn urgent(since: Int = 8_20) -> Tray { for_b(expected(4, since: since, due: 10_00)) }

test "a machine is held for an urgent tray, with a full load queued behind" {
  first = each(packed(1), packed(1, due: 11_00), packed(1, since: 6_20))
  made = planned([first, packed(2), packed(3), urgent()])
  expect timetable(made) == "[4] 8:20-9:50, [1, 2, 3] 9:20-10:50" and made.late.is_empty()
  expect made.queues[0].loads.map(load => load.placements.count(place => place.is_expected))
    == [1, 0]
}

test "a hold doesn't take a packed tray's margin, or outlast its wait limit" {
  first = each(packed(1, due: 10_59), packed(1, since: 6_19))
  made = planned([first, packed(2), packed(3), urgent()])
  expect timetable(made) == "[1, 2, 3] 8:00-9:30, [4] 9:00-10:30" and late_ids(made) == [4]
}

test "a load is held for a tray that can share it" {
  made = planned([packed(1, due: 10_40), expected(2, since: 9_00)])
  expect timetable(made) == "[1, 2] 9:00-10:30"
  expect made.queues[0].loads[0].earliest_start == at(9_00)
}

test "a load isn't held if one of its trays would lose its margin" {
  implant = tested(expected(2, since: 9_00))
  (trays, ready) = each(
    ([packed(1, due: 10_39), expected(2, since: 9_00)], "12:30"),
    ([packed(1, due: 10_40), implant], "13:00"),
  )

  made = planned(trays)
  expect timetable(made) == "[1] 8:00-9:30, [2] 11:00-{ready}"
  expect made.queues[0].loads[1].start_reason is :wait_limit
}

test "a load isn't held to within a margin of the next downtime" {
  machine = Machine { ..three_wide(), downtime: [Downtime { from: at(10_05), until: at(10_30) }] }
  made = planned([packed(1, due: 10_40), expected(2, since: 9_00)], machines: [machine])
  expect timetable(made) == "[1] 8:00-9:30, [2] 9:00-10:30"
  expect made.queues[0].loads[1].start_reason is :downtime
}

test "an expected tray isn't held past its own wait limit for a later one" {
  expect timetable(planned([expected(1, since: 9_00), expected(2, since: 11_00)]))
    == "[1, 2] 11:00-12:30"
  expect planned([expected(1, since: 9_00), expected(2, since: 11_01)]).queues[0].loads.size == 2
}

test "a hold moves with its tray's time, and ends when the tray is overdue" {
  first = planned(full_load() + [urgent()])
  expect timetable(planned(full_load() + [urgent(8_25)], first, now: 8_20))
    == "[4] 8:25-9:55, [1, 2, 3] 9:25-10:55"

  overdue = planned(full_load() + [urgent()], first, now: 8_20)
  expect timetable(overdue) == "[1, 2, 3] 8:20-9:50"
  expect overdue.late.map(entry => entry.outlook) == [:unplanned(:overdue)]
}

test "a packed newcomer comes before an expected tray, until that's packed too" {
  first = planned(full_load() + [urgent()])
  others = full_load() + [packed(5, since: 8_10, due: 9_50)]
  expect planned(others + [urgent()], first, now: 8_10).late
    == [LateTray { tray_id: 4, tray_index: 4, outlook: :ready_at(at(10_40)) }]
  expect start_of(planned(others + [urgent()], first, now: 8_10), 5) == at(8_10)

  made = planned(others + [for_b(packed(4, since: 8_10, due: 10_00))], first, now: 8_10)
  expect made.late == [LateTray { tray_id: 5, tray_index: 3, outlook: :ready_at(at(10_40)) }]
  expect start_of(made, 4) == at(8_10)
}

fn start_of(made: Plan, id: Int) -> Int? {
  made.queues[0].loads.first_where(
    load => load.placements.any(place => place.tray_id == id)
  )?.starts_at
}

// Each load's earliest start, start and reason.
fn waits(made: Plan) -> List<(Int, Int, StartReason)> {
  made.queues[0].loads.map(load => (load.earliest_start, load.starts_at, load.start_reason))
}

test "a partly full load waits until a margin is left before the held load behind it" {
  made = planned([packed(1), for_b(expected(2, since: 10_30))])
  expect timetable(made) == "[1] 9:20-10:50, [2] 12:30-14:00"
  expect waits(made)
    == [(at(8_00), at(9_20), :another_load_follows), (at(10_30), at(12_30), :wait_limit)]
}

test "a load ahead of a held one keeps to the usual limits too" {
  (ahead, start, reason) = each(
    (packed(1, due: 10_30), 8_50, StartReason.deadline),
    (packed(1, since: 7_00), 9_00, StartReason.wait_limit),
    (with_width(packed(1), 900), 8_00, StartReason.load_is_full),
  )

  expect waits(planned([ahead, for_b(expected(2, since: 10_30))]))[0]
    == (at(8_00), at(start), reason)
}

test "a load doesn't wait if the next is held for no longer than the margin" {
  expect waits(planned([packed(1), for_b(expected(2, since: each(9_00, 9_05, 9_10)))]))[0]
    == (at(8_00), at(8_00), :another_load_follows)
}

test "a load doesn't wait if only a downtime keeps the next from starting" {
  machine = Machine { ..three_wide(), downtime: [Downtime { from: at(9_45), until: at(10_30) }] }
  expect waits(planned([packed(1), for_b(expected(2, since: 10_30))], machines: [machine]))[0]
    == (at(8_00), at(8_00), :another_load_follows)
}

test "a tray that's packed after its load has gone doesn't take the place of the next" {
  third = for_b(packed(3, due: 11_00))
  first = planned([packed(1, due: 10_00), expected(2, since: 8_20, due: 10_55), third])
  expect timetable(first) == "[1, 2] 8:20-9:50, [3] 9:20-10:50"

  busy = Machine { ..three_wide(), free_at: at(9_20) }
  made = planned(
    [packed(2, since: each(8_21, 8_30), due: 10_55), third],
    first,
    now: 8_30,
    machines: [busy],
  )
  expect start_of(made, 3) == at(9_20)
  expect made.late == [LateTray { tray_id: 2, tray_index: 0, outlook: :ready_at(at(11_50)) }]
}

test "a tray that comes too heavy or too wide to share doesn't take its loadmate's place" {
  first = planned([packed(1, due: 10_40), expected(2, since: 9_00, due: 10_35)])
  expect timetable(first) == "[1, 2] 9:00-10:30"

  arrived = packed(2, since: 9_00, due: 10_35)
  larger = each(Tray { ..arrived, grams: 18_001 }, with_width(arrived, 601))

  // The order of the places in a load doesn't say which tray gives way.
  var previous = first
  if each(false, true) { previous.queues[0].loads[0].placements.reverse() }

  made = planned([packed(1, due: 10_40), larger], previous, now: 9_00)
  expect start_of(made, 1) == at(9_00)
  expect made.late == [LateTray { tray_id: 2, tray_index: 1, outlook: :ready_at(at(11_30)) }]
}

// Tray 3's deadline is moved up. If tray 2 had changed too, it would give way, as the less late.
test "a tray that's packed by its load's start, and still fits, has its promise" {
  first =
    planned([packed(1), expected(2, since: 9_00, due: 10_40), for_b(expected(3, since: 9_00))])
  expect timetable(first) == "[1, 2] 9:00-10:30, [3] 11:00-12:30"

  arrived = packed(2, since: 9_00, due: 10_40)
  larger = each(arrived, Tray { ..arrived, grams: 18_000 }, with_width(arrived, 600))
  moved_up = for_b(packed(3, since: 9_00, due: 10_30))
  expect late_ids(planned([packed(1), larger, moved_up], first, now: 9_00)) == [3]
}

test "a tray that's still expected has no promise, even against other expected trays" {
  first = planned([urgent()])
  expect first.late.is_empty()
  expect late_ids(
    planned(
      [urgent(), expected(5, since: 8_20, due: 10_00), expected(6, since: 8_20, due: 10_00)],
      first,
      now: 8_00,
    )
  ) == [4]
}

test "a late expected tray doesn't stay on a machine that's down for a week" {
  trays = [expected(1, since: 8_30, due: 9_00)]
  var machines = idle_machines(2)
  first = planned(trays, machines: machines)
  expect timetable(first) == "[1] 8:30-10:00 | " and late_ids(first) == [1]

  machines[0].downtime = [Downtime { from: at(8_00), until: at(8_00) + 7 * 24 * hour }]
  made = planned(trays, first, machines: machines)
  expect timetable(made) == " | [1] 8:30-10:00" and late_ids(made) == [1]
}
