// Trays that someone is waiting for, in the small department.

import ../planner/plans { Plan }
import ../planner/request { Cycle, Downtime, Machine, Tray }
import ../planner/samples { hour, minute, space, steam }
import ./helpers/reading { late_ids, ready_times }
import ./helpers/small_department {
  at, cycle_a, cycle_b, expected, for_b, for_either, full_load, idle_machines, load_with_reason,
  marked, packed, planned, rush, tested, three_wide, timetable, timetable_with_reasons, with_width,
}

test "a load with a rush tray starts at once, however empty it is" {
  expect timetable_with_reasons(planned([rush(1), packed(2)])) == "[1, 2] 8:00-9:30 rush"
  expect timetable_with_reasons(planned([packed(1), packed(2)])) == "[1, 2] 10:00-11:30 wait_limit"
}

test "its reason is rush even if it's full" {
  expect timetable_with_reasons(planned([rush(1), packed(2), packed(3)]))
    == "[1, 2, 3] 8:00-9:30 rush"
}

test "the mark does nothing until the tray is packed" {
  first = planned([marked(expected(1, since: 8_30))])
  expect timetable_with_reasons(first) == "[1] 10:30-12:00 wait_limit"
  expect first == planned([expected(1, since: 8_30)])

  arrived = rush(1, since: 8_30)
  expect timetable_with_reasons(planned([arrived], first, now: 8_30)) == "[1] 8:30-10:00 rush"
}

test "other trays share its load only if it's ready no later for that" {
  expect timetable_with_reasons(planned([rush(1), tested(packed(2))]))
    == "[1] 8:00-9:30 rush, [2] 10:00-12:00 wait_limit"
  expect timetable_with_reasons(planned([tested(rush(1)), packed(2)])) == "[1, 2] 8:00-10:00 rush"
}

test "it goes first even if it's late anyway, and makes others late" {
  made = planned(full_load(due: 10_00) + [for_b(rush(4, due: 9_29))])
  expect timetable_with_reasons(made) == "[4] 8:00-9:30 rush, [1, 2, 3] 9:00-10:30 load_is_full"
  expect late_ids(made) == [1, 2, 3, 4]
}

test "it gets the machine and cycle that have it ready soonest" {
  cycle_c = Cycle { ..steam, id: 3, run_seconds: 30 * minute, cooling_seconds: 10 * minute }
  quick = Machine { ..three_wide(2), cycles: [cycle_a, cycle_b, cycle_c], free_at: at(8_20) }
  trays = [Tray { ..rush(1), cycles: [cycle_a.id, cycle_c.id] }]
  expect timetable_with_reasons(planned(trays, machines: [three_wide(), quick]))
    == " | [1] 8:20-9:00 rush"

  delayed = each(
    Machine { ..quick, free_at: at(8_51) },
    Machine { ..quick, downtime: [Downtime { from: at(8_45), until: at(9_00) }] },
  )

  expect timetable_with_reasons(planned(trays, machines: [three_wide(), delayed]))
    == "[1] 8:00-9:30 rush | "
}

test "of several, the fewest are late, and then their ready times are least" {
  pair = [for_b(rush(2)), for_b(rush(3))]
  expect timetable_with_reasons(planned([rush(1)] + pair))
    == "[2, 3] 8:00-9:30 rush, [1] 9:00-10:30 rush"
  expect timetable_with_reasons(planned([rush(1, due: 10_00)] + pair))
    == "[1] 8:00-9:30 rush, [2, 3] 9:00-10:30 rush"
}

test "a planned load makes way for it, and goes back once the mark is cleared" {
  first = planned(full_load())
  trays = full_load() + [for_b(rush(4))]
  second = planned(trays, first)
  expect timetable_with_reasons(second) == "[4] 8:00-9:30 rush, [1, 2, 3] 9:00-10:30 load_is_full"
  expect second.queues[0].loads[1].placements == first.queues[0].loads[0].placements
  expect planned(trays, second) == second
  expect timetable_with_reasons(planned(full_load() + [for_b(packed(4))], second))
    == "[1, 2, 3] 8:00-9:30 load_is_full, [4] 10:00-11:30 wait_limit"
}

test "a tray that would be a minute late no longer goes behind 90 others" {
  others = List.filled_by(90, id => packed(id + 1, due: 10_30 + 1_00 * (id / 3)))
  first = planned(others + [for_b(packed(91, due: 9_29))])
  previous = each(Plan {}, first)
  made = planned(others + [for_b(rush(91, due: 9_29))], previous)
  expect load_with_reason(made.queues[0].loads[0]) == "[91] 8:00-9:30 rush"
  expect late_ids(made) == [91]
}

test "one that no machine can take is on the late list, as any other would be" {
  made = planned([Tray { ..rush(1), grams: 40_000 }, packed(2)])
  expect timetable_with_reasons(made) == "[2] 10:00-11:30 wait_limit"
  expect made.late.map(entry => entry.outlook) == [:unplanned(:too_heavy)]
}

// Rule 4 outranks the rush mark.
test "a tray that the last plan had on time stays on time, unless the caller starts afresh" {
  trays = full_load(due: 10_00) + [for_b(rush(4, due: 9_30))]
  made = planned(trays, planned(full_load(due: 10_00)))
  expect timetable_with_reasons(made) == "[1, 2, 3] 8:00-9:30 load_is_full, [4] 9:00-10:30 rush"
  expect late_ids(made) == [4]
  expect late_ids(planned(trays)) == [1, 2, 3]
}

test "such a tray gives up its margin, though" {
  made = planned(full_load(due: 10_30) + [for_b(rush(4))], planned(full_load(due: 10_30)))
  expect timetable_with_reasons(made) == "[4] 8:00-9:30 rush, [1, 2, 3] 9:00-10:30 load_is_full"
}

test "a tray that was announced has that promise too, once it's packed" {
  first = planned([for_b(expected(2, since: 8_20, due: 10_00))])
  trays = [rush(1, since: 8_20), for_b(packed(2, since: 8_20, due: 10_00))]
  made = planned(trays, first, now: 8_20)
  expect timetable(made) == "[2] 8:20-9:50, [1] 9:20-10:50" and made.late.is_empty()

  afresh = planned(trays, now: 8_20)
  expect timetable(afresh) == "[1] 8:20-9:50, [2] 9:20-10:50" and late_ids(afresh) == [2]
}

test "a tray that's marked keeps its promise, even against more rush trays" {
  first = planned([packed(1, due: 10_00)])
  trays = [rush(1, due: 10_00), for_b(rush(2, due: 9_30)), for_b(rush(3, due: 9_30))]
  made = planned(trays, first)
  expect timetable(made) == "[1] 8:00-9:30, [2, 3] 9:00-10:30" and late_ids(made) == [2, 3]

  afresh = planned(trays)
  expect timetable(afresh) == "[2, 3] 8:00-9:30, [1] 9:00-10:30" and late_ids(afresh) == [1]
}

test "clearing a mark doesn't save the trays that it made late, unless the caller starts afresh" {
  first = planned(full_load(due: 10_00) + [for_b(rush(4, due: 9_30))])
  expect timetable(first) == "[4] 8:00-9:30, [1, 2, 3] 9:00-10:30" and late_ids(first) == [1, 2, 3]

  cleared = full_load(due: 10_00) + [for_b(packed(4, due: 9_30))]
  made = planned(cleared, first)
  expect timetable(made) == timetable(first) and late_ids(made) == [1, 2, 3]

  afresh = planned(cleared)
  expect timetable(afresh) == "[1, 2, 3] 8:00-9:30, [4] 9:00-10:30" and late_ids(afresh) == [4]
}

test "a tray that has changed makes way, even if it was on time" {
  first = planned([packed(1)])
  made = planned([packed(1, due: 10_00), for_b(rush(2))], first)
  expect timetable_with_reasons(made) == "[2] 8:00-9:30 rush, [1] 9:00-10:30 deadline"
}

test "a machine isn't held for an expected tray ahead of it" {
  announced = for_b(expected(2, since: 8_20, due: 10_00))
  made = planned([rush(1), announced])
  expect timetable_with_reasons(made) == "[1] 8:00-9:30 rush, [2] 9:00-10:30 deadline"
  expect late_ids(made) == [2]
  expect timetable_with_reasons(planned([packed(1), announced]))
    == "[2] 8:20-9:50 another_load_follows, [1] 10:00-11:30 wait_limit"
}

test "a hold ends when a tray behind it is marked" {
  announced = for_b(expected(2, since: 8_20, due: 10_00))
  expect timetable_with_reasons(planned([rush(1), announced], planned([packed(1), announced])))
    == "[1] 8:00-9:30 rush, [2] 9:00-10:30 deadline"
}

test "an expected tray shares its load only if it should be packed by then" {
  busy = [Machine { ..three_wide(), free_at: at(8_30) }]
  is_marked = each(false, true)
  other = Tray { ..expected(2, since: 8_30), is_rush: is_marked }
  expect timetable_with_reasons(planned([rush(1), other], machines: busy))
    == "[1, 2] 8:30-10:00 rush"

  later = Tray { ..other, waiting_since: at(8_31) }
  expect timetable_with_reasons(planned([rush(1), later], machines: busy))
    == "[1] 8:30-10:00 rush, [2] 10:31-12:01 wait_limit"
}

// A hundred full loads, each of which is due just when it's ready.
fn tight_backlog() -> List<Tray> {
  List.filled_by(300, id => packed(id, due: 9_30 + 1_00 * (id / 3)))
}

// In the next two, the search's ordinary rounds would seldom pick the loads that have to change.
test "a load with time to spare drops behind those that have none, to let it go first" {
  set_time_limit(120s)
  var trays = tight_backlog()
  first = planned(trays)
  slack = each(0, 1, 2)
  for index, edit one in trays {
    if index / 3 == slack { one.deadline += 100 * hour }
    if index / 3 < slack { one.deadline += hour }
  }

  made = planned(trays + [for_b(rush(300))], first)
  expect load_with_reason(made.queues[0].loads[0]) == "[300] 8:00-9:30 rush"
  expect made.late.is_empty()
}

test "where there's no time for another load, trays are repacked to let it go first" {
  set_time_limit(120s)
  var trays = tight_backlog()
  first = planned(trays)

  // Tray 0 can take tray 100's place, and that one fits in the gap that tray 200 leaves.
  (trays[0].deadline, trays[100].deadline) = (trays[100].deadline, trays[200].deadline)
  (trays[100].space, trays[200].space) = (space(200), space(100))
  made = planned(trays + [rush(300)], first)
  expect load_with_reason(made.queues[0].loads[0]) == "[1, 2, 300] 8:00-9:30 rush"
  expect made.late.is_empty()
}

test "it takes the shelf space of a tray that can wait, in a load whose other trays can't" {
  trays = [packed(1, due: 9_30), packed(2, due: 9_30), packed(3)]
  expect timetable_with_reasons(planned(trays + [rush(4)], planned(trays)))
    == "[1, 2, 4] 8:00-9:30 rush, [3] 10:00-11:30 wait_limit"
}

// Rule 4 assumes that the machines run as planned.
test "after a breakdown, it comes before a stranded tray that was on time" {
  trays = [packed(1, due: 9_30), for_b(rush(2))]
  first = planned(trays, machines: idle_machines(2))
  expect first.late.is_empty()

  expect timetable_with_reasons(planned(trays, first))
    == "[2] 8:00-9:30 rush, [1] 9:00-10:30 deadline"

  // Tray 1 is on machine 2, so here it's the rush tray that is stranded.
  expect timetable_with_reasons(planned(trays, first, machines: [three_wide(2)]))
    == "[1] 8:00-9:30 another_load_follows, [2] 9:00-10:30 rush"
}

test "a delay ends a tray's promise only once it makes that tray late" {
  trays: List<Tray> = [packed(1, due: 9_40), packed(2, due: 9_50)]
  first = planned(trays)
  with_rush = trays + [for_b(rush(3))]
  expect timetable_with_reasons(planned(with_rush, first, now: 8_10))
    == "[1, 2] 8:10-9:40 another_load_follows, [3] 9:10-10:40 rush"
  expect timetable_with_reasons(planned(with_rush, first, now: 8_11))
    == "[1, 2] 8:11-9:41 another_load_follows, [3] 9:11-10:41 rush"
  expect timetable_with_reasons(planned(with_rush, first, now: 8_21))
    == "[3] 8:21-9:51 rush, [1, 2] 9:21-10:51 deadline"
}

// Staff start a minute late, which is too late for tray 9 on machine 2. Rush tray 4 has just come.
fn a_minute_late(due: Int) -> Plan {
  cycle_c = Cycle { ..steam, id: 3 }
  machines = [three_wide(), Machine { ..three_wide(2), cycles: [cycle_c] }]
  trays = full_load(due: due) + [Tray { ..packed(9, due: 9_30), cycles: [cycle_c.id] }]
  newcomer = for_b(rush(4, since: 8_01))
  planned(trays + [newcomer], planned(trays, machines: machines), now: 8_01, machines: machines)
}

test "a delay that makes one tray late leaves the others their promises" {
  made = a_minute_late(10_00)
  expect timetable_with_reasons(made)
    == "[1, 2, 3] 8:01-9:31 load_is_full, [4] 9:01-10:31 rush | [9] 8:01-9:31 deadline"
  expect late_ids(made) == [9]
}

test "after a delay, it goes ahead of trays that are late already, or that can wait" {
  due = each(9_30, 10_31)
  made = a_minute_late(due)
  expect timetable_with_reasons(made)
    == "[4] 8:01-9:31 rush, [1, 2, 3] 9:01-10:31 load_is_full | [9] 8:01-9:31 deadline"
  expect late_ids(made) == if due == 9_30 { [1, 2, 3, 9] } else { [9] }
}

// Plans the trays on two machines. Tray 5's is then down all day, and rush tray 4 comes.
fn after_a_breakdown(trays: [Tray]) -> Plan {
  var machines = idle_machines(2)
  first = planned(trays, machines: machines)
  expect first.late.is_empty()
    and first.queues[1].loads[0].placements.any(place => place.tray_id == 5)

  machines[1].downtime = [Downtime { from: at(8_00), until: at(20_00) }]
  planned(trays + [for_b(rush(4))], first, machines: machines)
}

test "after a breakdown, the trays on a working machine keep their promises" {
  made = after_a_breakdown(full_load(due: 10_00) + [5, 6, 7].map(id => packed(id, due: 10_00)))
  expect timetable_with_reasons(made)
    == "[1, 2, 3] 8:00-9:30 load_is_full, [4] 9:00-10:30 rush, [5, 6, 7] 10:00-11:30 load_is_full | "
  expect late_ids(made) == [5, 6, 7]
}

test "stranded trays may still take such a tray's place, though a rush tray may not" {
  wide = with_width(packed(1, due: 10_00), 900)
  made = after_a_breakdown([wide] + [5, 6, 7].map(id => packed(id, due: 10_00)))
  expect timetable_with_reasons(made)
    == "[5, 6, 7] 8:00-9:30 load_is_full, [4] 9:00-10:30 rush, [1] 10:00-11:30 load_is_full | "
}

test "it goes ahead of stranded trays that would be saved with no tray marked" {
  trays = [with_width(packed(1, due: 10_30), 900)] + [5, 6, 7].map(id => packed(id, due: 10_00))
  var machines = idle_machines(2)
  first = planned(trays, machines: machines)
  expect timetable(first) == "[5, 6, 7] 8:00-9:30 | [1] 8:00-9:30"

  machines[0].downtime = [Downtime { from: at(8_00), until: at(20_00) }]
  made = planned(trays + [for_b(rush(4))], first, machines: machines)
  expect timetable(made) == " | [4] 8:00-9:30, [1] 9:00-10:30, [5, 6, 7] 10:00-11:30"
  expect late_ids(made) == [5, 6, 7]

  unmarked = planned(trays + [for_b(packed(4))], first, machines: machines)
  expect timetable(unmarked) == " | [5, 6, 7] 8:00-9:30, [1] 9:00-10:30, [4] 10:00-11:30"
  expect unmarked.late.is_empty()
}

test "when a load no longer fits, the trays that still do keep their promises" {
  var trays = full_load(due: 10_00)
  first = planned(trays)
  trays[2].grams = 17_000
  expect timetable_with_reasons(planned(trays + [for_b(rush(4))], first))
    == "[1, 2] 8:00-9:30 another_load_follows, [4] 9:00-10:30 rush, [3] 10:00-11:30 deadline"
}

test "behind it, a stranded tray still comes before two that have changed" {
  stranded = for_b(packed(1, due: 10_30))
  first = planned([stranded, packed(2), packed(3)], machines: [three_wide(2)])
  wide = with_width(rush(4), 900)
  made = planned([stranded, packed(2, due: 10_30), packed(3, due: 10_30), wide], first)
  expect load_with_reason(made.queues[0].loads[0]) == "[4] 8:00-9:30 rush"
  expect late_ids(made) == [2, 3]
}

test "an ordinary tray doesn't make one of nine rush trays late" {
  trays: List<Tray> = [
    tested(for_b(rush(1, due: 10_30))),
    rush(2, due: 11_30),
    rush(3, due: 12_00),
    tested(for_b(rush(4, due: 12_00))),
    for_either(rush(5, due: 10_00)),
    for_b(rush(6, due: 10_00)),
    for_b(rush(7, due: 11_30)),
    for_either(rush(8, due: 11_30)),
    for_b(rush(9, due: 12_30)),
  ]

  expect planned(trays).late.is_empty()

  made = planned(trays + [for_b(packed(10, due: 10_00))])
  expect late_ids(made) == [10]
  expect load_with_reason(made.queues[0].loads[3]) == "[10] 11:00-12:30 deadline"
}

test "a tray that's on time unmarked is on time marked" {
  trays: List<Tray> = [
    for_either(packed(1, due: 12_30)),
    for_b(packed(2, due: 12_30)),
    for_either(packed(3, due: 11_00)),
    tested(packed(4, due: 11_30)),
    for_either(packed(5, due: 13_00)),
    for_either(packed(6, due: 13_00)),
    packed(7, due: 11_30),
    tested(for_b(packed(8, due: 11_00))),
    for_b(packed(9, due: 12_30)),
    for_either(packed(10, due: 12_00)),
    for_either(packed(11, due: 10_30)),
  ]

  first = planned(trays)
  made = planned(trays + [rush(12, due: 10_30)], first)
  expect late_ids(first) == [] and late_ids(made) == []
  expect load_with_reason(made.queues[0].loads[0]) == "[4, 11, 12] 8:00-10:00 rush"
}

// The search that starts from the first plan has tray 11 at 11:30, so this needs the plan made
// afresh.
test "two rush arrivals are as soon as with no previous plan" {
  trays: List<Tray> = [
    packed(1, due: 12_30),
    for_either(packed(2, due: 11_30)),
    for_either(packed(3, due: 10_00)),
    for_either(packed(4, due: 13_00)),
    for_either(packed(5, due: 10_30)),
    for_b(packed(6, due: 10_30)),
    for_b(packed(7, due: 11_30)),
    for_b(packed(8, due: 12_30)),
    for_either(packed(9, due: 11_30)),
  ]

  first = planned(trays)
  expect first.late.is_empty()

  made = planned(trays + [for_b(rush(10, due: 10_00)), rush(11, due: 12_30)], each(first, Plan {}))
  ready = ready_times(made)
  expect ready[10] == at(9_30) and ready[11] == at(10_30) and made.late.is_empty()
}
