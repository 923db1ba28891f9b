// Trays that someone is waiting for. Each machine here takes three trays. A time such as 8_20 is
// 08:20.

import ../planner/plans { Load, Plan }
import ../planner/request { Cycle, Downtime, Machine, Policy, Request, Shelf, Tray }
import ../planner/samples { hour, minute, shelf, space, steam, tray }
import ../sterilizer { plan }
import ./helpers/inspector { inspect }
import ./helpers/reading { is_rush, late_ids }

const cycle_a = steam
const cycle_b = Cycle { ..steam, id: 2 }

const three_wide = Machine {
  id: 1,
  cycles: [cycle_a, cycle_b],
  shelves: [Shelf { ..shelf, space: space(900, 200) }],
}

const policy = Policy { max_wait_seconds: 2 * hour, margin_seconds: 10 * minute, full_percent: 100 }

fn at(clock: Int) -> Int { clock / 100 * hour + clock % 100 * minute }

fn packed(id: Int, due: Int = 16_00, cycle: Cycle = cycle_a) -> Tray {
  Tray { ..tray(id, at(due), [cycle.id]), waiting_since: at(8_00) }
}

fn rush(id: Int, due: Int = 16_00, cycle: Cycle = cycle_a) -> Tray {
  Tray { ..packed(id, due, cycle), is_rush: true }
}

fn expected(one: Tray, since: Int) -> Tray {
  Tray { ..one, waiting_since: at(since), is_expected: true }
}

fn planned(
  trays: [Tray],
  previous: Plan = Plan {},
  now: Int = 8_00,
  machines: [Machine] = [three_wide],
) -> Plan {
  request = Request { now: at(now), trays, machines, policy }
  made = plan(request, previous)
  inspect(request, made)
  made
}

// Each load's trays, start, ready time and start reason, with a bar between machines.
fn timetable(made: Plan) -> Text {
  made.queues.map(queue => queue.loads.map(load_text).join(", ")).join(" | ")
}

fn load_text(load: Load) -> Text {
  ids = load.placements.map(place => place.tray_id).sorted()
  "{ids} {clock_text(load.starts_at)}-{clock_text(load.ready_at)} {load.start_reason.name}"
}

fn clock_text(time: Int) -> Text { "{time / hour}:{(time % hour / minute).zero_pad(2)}" }

fn tested(one: Tray) -> Tray { Tray { ..one, needs_test: true } }

fn for_either(one: Tray) -> Tray { Tray { ..one, cycles: [cycle_a.id, cycle_b.id] } }

fn full_load(due: Int = 16_00) -> List<Tray> { [packed(1, due), packed(2, due), packed(3, due)] }

test "a load with a rush tray starts at once, however empty it is" {
  expect timetable(planned([rush(1), packed(2)])) == "[1, 2] 8:00-9:30 rush"
  expect timetable(planned([packed(1), packed(2)])) == "[1, 2] 10:00-11:30 wait_limit"
}

test "its reason is rush even if it's full" {
  expect timetable(planned([rush(1), packed(2), packed(3)])) == "[1, 2, 3] 8:00-9:30 rush"
}

test "the mark does nothing until the tray is packed" {
  first = planned([expected(rush(1), 8_30)])
  expect timetable(first) == "[1] 10:30-12:00 wait_limit"
  expect first == planned([expected(packed(1), 8_30)])

  arrived = Tray { ..rush(1), waiting_since: at(8_30) }
  expect timetable(planned([arrived], first, now: 8_30)) == "[1] 8:30-10:00 rush"
}

test "other trays share its load only if it's ready no later for that" {
  expect timetable(planned([rush(1), tested(packed(2))]))
    == "[1] 8:00-9:30 rush, [2] 10:00-12:00 wait_limit"
  expect timetable(planned([tested(rush(1)), packed(2)])) == "[1, 2] 8:00-10:00 rush"
}

test "it goes first even if it's late anyway, and makes others late" {
  made = planned(full_load(10_00) + [rush(4, 9_29, cycle_b)])
  expect timetable(made) == "[4] 8:00-9:30 rush, [1, 2, 3] 9:00-10:30 load_is_full"
  expect late_ids(made) == [1, 2, 3, 4]
}

test "it gets the machine and cycle that have it ready soonest" {
  cycle_c = Cycle { ..steam, id: 3, run_seconds: 30 * minute, cooling_seconds: 10 * minute }
  quick = Machine { ..three_wide, id: 2, cycles: [cycle_a, cycle_b, cycle_c], free_at: at(8_20) }
  trays = [Tray { ..rush(1), cycles: [cycle_a.id, cycle_c.id] }]
  expect timetable(planned(trays, machines: [three_wide, quick])) == " | [1] 8:20-9:00 rush"

  delayed = each(
    Machine { ..quick, free_at: at(8_51) },
    Machine { ..quick, downtime: [Downtime { from: at(8_45), until: at(9_00) }] },
  )

  expect timetable(planned(trays, machines: [three_wide, delayed])) == "[1] 8:00-9:30 rush | "
}

test "of several, the fewest are late, and then their ready times are least" {
  pair = [rush(2, cycle: cycle_b), rush(3, cycle: cycle_b)]
  expect timetable(planned([rush(1)] + pair)) == "[2, 3] 8:00-9:30 rush, [1] 9:00-10:30 rush"
  expect timetable(planned([rush(1, 10_00)] + pair)) == "[1] 8:00-9:30 rush, [2, 3] 9:00-10:30 rush"
}

test "a planned load makes way for it, and goes back once the mark is cleared" {
  first = planned(full_load())
  trays = full_load() + [rush(4, cycle: cycle_b)]
  second = planned(trays, first)
  expect timetable(second) == "[4] 8:00-9:30 rush, [1, 2, 3] 9:00-10:30 load_is_full"
  expect second.queues[0].loads[1].placements == first.queues[0].loads[0].placements
  expect planned(trays, second) == second
  expect timetable(planned(full_load() + [packed(4, cycle: cycle_b)], second))
    == "[1, 2, 3] 8:00-9:30 load_is_full, [4] 10:00-11:30 wait_limit"
}

test "a tray that would be a minute late no longer goes behind 90 others" {
  others = List.filled_by(90, id => packed(id + 1, due: 10_30 + 1_00 * (id / 3)))
  first = planned(others + [packed(91, 9_29, cycle_b)])
  previous = each(Plan {}, first)
  made = planned(others + [rush(91, 9_29, cycle_b)], previous)
  expect load_text(made.queues[0].loads[0]) == "[91] 8:00-9:30 rush"
  expect late_ids(made) == [91]
}

test "one that no machine can take is on the late list, as any other would be" {
  made = planned([Tray { ..rush(1), grams: 40_000 }, packed(2)])
  expect timetable(made) == "[2] 10:00-11:30 wait_limit"
  expect made.late.map(entry => entry.outlook) == [:unplanned(:too_heavy)]
}

// Rule 4 outranks the rush mark.
test "a tray that the last plan had on time stays on time, unless the caller starts afresh" {
  trays = full_load(10_00) + [rush(4, 9_30, cycle_b)]
  made = planned(trays, planned(full_load(10_00)))
  expect timetable(made) == "[1, 2, 3] 8:00-9:30 load_is_full, [4] 9:00-10:30 rush"
  expect late_ids(made) == [4]
  expect late_ids(planned(trays)) == [1, 2, 3]
}

test "such a tray gives up its margin, though" {
  made = planned(full_load(10_30) + [rush(4, cycle: cycle_b)], planned(full_load(10_30)))
  expect timetable(made) == "[4] 8:00-9:30 rush, [1, 2, 3] 9:00-10:30 load_is_full"
}

test "a tray that has changed makes way, even if it was on time" {
  first = planned([packed(1)])
  made = planned([packed(1, 10_00), rush(2, cycle: cycle_b)], first)
  expect timetable(made) == "[2] 8:00-9:30 rush, [1] 9:00-10:30 deadline"
}

test "a machine isn't held for an expected tray ahead of it" {
  announced = expected(packed(2, 10_00, cycle_b), 8_20)
  made = planned([rush(1), announced])
  expect timetable(made) == "[1] 8:00-9:30 rush, [2] 9:00-10:30 deadline"
  expect late_ids(made) == [2]
  expect timetable(planned([packed(1), announced]))
    == "[2] 8:20-9:50 another_load_follows, [1] 10:00-11:30 wait_limit"
}

test "a hold ends when a tray behind it is marked" {
  announced = expected(packed(2, 10_00, cycle_b), 8_20)
  expect timetable(planned([rush(1), announced], planned([packed(1), announced])))
    == "[1] 8:00-9:30 rush, [2] 9:00-10:30 deadline"
}

test "an expected tray shares its load only if it should be packed by then" {
  busy = [Machine { ..three_wide, free_at: at(8_30) }]
  is_marked = each(false, true)
  other = Tray { ..packed(2), is_rush: is_marked }
  expect timetable(planned([rush(1), expected(other, 8_30)], machines: busy))
    == "[1, 2] 8:30-10:00 rush"
  expect timetable(planned([rush(1), expected(other, 8_31)], machines: busy))
    == "[1] 8:30-10:00 rush, [2] 10:31-12:01 wait_limit"
}

// A hundred full loads, each of which is due just when it's ready.
fn tight_backlog() -> List<Tray> {
  List.filled_by(300, id => packed(id, due: 9_30 + 1_00 * (id / 3)))
}

// In the next two, the search's ordinary rounds would seldom pick the loads that have to change.
test "a load with time to spare drops behind those that have none, to let it go first" {
  set_time_limit(120s)
  var trays = tight_backlog()
  first = planned(trays)
  slack = each(0, 1, 2)
  for index, edit one in trays {
    if index / 3 == slack { one.deadline += 100 * hour }
    if index / 3 < slack { one.deadline += hour }
  }

  made = planned(trays + [rush(300, cycle: cycle_b)], first)
  expect load_text(made.queues[0].loads[0]) == "[300] 8:00-9:30 rush"
  expect made.late.is_empty()
}

test "where there's no time for another load, trays are repacked to let it go first" {
  set_time_limit(120s)
  var trays = tight_backlog()
  first = planned(trays)

  // Tray 0 can take tray 100's place, and that one fits in the gap that tray 200 leaves.
  (trays[0].deadline, trays[100].deadline) = (trays[100].deadline, trays[200].deadline)
  (trays[100].space, trays[200].space) = (space(200), space(100))
  made = planned(trays + [rush(300)], first)
  expect load_text(made.queues[0].loads[0]) == "[1, 2, 300] 8:00-9:30 rush"
  expect made.late.is_empty()
}

test "it takes the shelf space of a tray that can wait, in a load whose other trays can't" {
  trays = [packed(1, 9_30), packed(2, 9_30), packed(3)]
  expect timetable(planned(trays + [rush(4)], planned(trays)))
    == "[1, 2, 4] 8:00-9:30 rush, [3] 10:00-11:30 wait_limit"
}

// Rule 4 assumes that the machines run as planned.
test "after a breakdown, it comes before a stranded tray that was on time" {
  trays = [packed(1, 9_30), rush(2, cycle: cycle_b)]
  first = planned(trays, machines: [three_wide, Machine { ..three_wide, id: 2 }])
  expect first.late.is_empty()

  expect timetable(planned(trays, first)) == "[2] 8:00-9:30 rush, [1] 9:00-10:30 deadline"

  // Tray 1 is on machine 2, so here it's the rush tray that is stranded.
  expect timetable(planned(trays, first, machines: [Machine { ..three_wide, id: 2 }]))
    == "[1] 8:00-9:30 another_load_follows, [2] 9:00-10:30 rush"
}

test "a delay ends a tray's promise only once it makes that tray late" {
  trays: List<Tray> = [packed(1, 9_40), packed(2, 9_50)]
  first = planned(trays)
  with_rush = trays + [rush(3, cycle: cycle_b)]
  expect timetable(planned(with_rush, first, now: 8_10))
    == "[1, 2] 8:10-9:40 another_load_follows, [3] 9:10-10:40 rush"
  expect timetable(planned(with_rush, first, now: 8_11))
    == "[1, 2] 8:11-9:41 another_load_follows, [3] 9:11-10:41 rush"
  expect timetable(planned(with_rush, first, now: 8_21))
    == "[3] 8:21-9:51 rush, [1, 2] 9:21-10:51 deadline"
}

// Staff start a minute late, which is too late for tray 9 on machine 2. Rush tray 4 has just come.
fn a_minute_late(due: Int) -> Plan {
  cycle_c = Cycle { ..steam, id: 3 }
  machines = [three_wide, Machine { ..three_wide, id: 2, cycles: [cycle_c] }]
  trays = full_load(due) + [packed(9, 9_30, cycle_c)]
  newcomer = Tray { ..rush(4, cycle: cycle_b), waiting_since: at(8_01) }
  planned(trays + [newcomer], planned(trays, machines: machines), 8_01, machines)
}

test "a delay that makes one tray late leaves the others their promises" {
  made = a_minute_late(10_00)
  expect timetable(made)
    == "[1, 2, 3] 8:01-9:31 load_is_full, [4] 9:01-10:31 rush | [9] 8:01-9:31 deadline"
  expect late_ids(made) == [9]
}

test "after a delay, it goes ahead of trays that are late already, or that can wait" {
  due = each(9_30, 10_31)
  made = a_minute_late(due)
  expect timetable(made)
    == "[4] 8:01-9:31 rush, [1, 2, 3] 9:01-10:31 load_is_full | [9] 8:01-9:31 deadline"
  expect late_ids(made) == if due == 9_30 { [1, 2, 3, 9] } else { [9] }
}

// Plans the trays on two machines. Tray 5's is then down all day, and rush tray 4 comes.
fn after_a_breakdown(trays: [Tray]) -> Plan {
  var machines = [three_wide, Machine { ..three_wide, id: 2 }]
  first = planned(trays, machines: machines)
  expect first.late.is_empty()
    and first.queues[1].loads[0].placements.any(place => place.tray_id == 5)

  machines[1].downtime = [Downtime { from: at(8_00), until: at(20_00) }]
  planned(trays + [rush(4, cycle: cycle_b)], first, machines: machines)
}

test "after a breakdown, the trays on a working machine keep their promises" {
  made = after_a_breakdown(full_load(10_00) + [5, 6, 7].map(id => packed(id, 10_00)))
  expect timetable(made)
    == "[1, 2, 3] 8:00-9:30 load_is_full, [4] 9:00-10:30 rush, [5, 6, 7] 10:00-11:30 load_is_full | "
  expect late_ids(made) == [5, 6, 7]
}

test "stranded trays may still take such a tray's place, though a rush tray may not" {
  wide = Tray { ..packed(1, 10_00), space: space(900) }
  made = after_a_breakdown([wide] + [5, 6, 7].map(id => packed(id, 10_00)))
  expect timetable(made)
    == "[5, 6, 7] 8:00-9:30 load_is_full, [4] 9:00-10:30 rush, [1] 10:00-11:30 load_is_full | "
}

test "when a load no longer fits, the trays that still do keep their promises" {
  var trays = full_load(10_00)
  first = planned(trays)
  trays[2].grams = 17_000
  expect timetable(planned(trays + [rush(4, cycle: cycle_b)], first))
    == "[1, 2] 8:00-9:30 another_load_follows, [4] 9:00-10:30 rush, [3] 10:00-11:30 deadline"
}

test "behind it, a stranded tray still comes before two that have changed" {
  stranded = packed(1, 10_30, cycle_b)
  first = planned([stranded, packed(2), packed(3)], machines: [Machine { ..three_wide, id: 2 }])
  wide = Tray { ..rush(4), space: space(900) }
  made = planned([stranded, packed(2, 10_30), packed(3, 10_30), wide], first)
  expect load_text(made.queues[0].loads[0]) == "[4] 8:00-9:30 rush"
  expect late_ids(made) == [2, 3]
}

test "an ordinary tray doesn't make one of nine rush trays late" {
  trays: List<Tray> = [
    tested(rush(1, 10_30, cycle_b)),
    rush(2, 11_30),
    rush(3, 12_00),
    tested(rush(4, 12_00, cycle_b)),
    for_either(rush(5, 10_00)),
    rush(6, 10_00, cycle_b),
    rush(7, 11_30, cycle_b),
    for_either(rush(8, 11_30)),
    rush(9, 12_30, cycle_b),
  ]

  expect planned(trays).late.is_empty()

  made = planned(trays + [packed(10, 10_00, cycle_b)])
  expect late_ids(made) == [10]
  expect load_text(made.queues[0].loads[3]) == "[10] 11:00-12:30 deadline"
}

test "a tray that's on time unmarked is on time marked" {
  trays: List<Tray> = [
    for_either(packed(1, 12_30)),
    packed(2, 12_30, cycle_b),
    for_either(packed(3, 11_00)),
    tested(packed(4, 11_30)),
    for_either(packed(5, 13_00)),
    for_either(packed(6, 13_00)),
    packed(7, 11_30),
    tested(packed(8, 11_00, cycle_b)),
    packed(9, 12_30, cycle_b),
    for_either(packed(10, 12_00)),
    for_either(packed(11, 10_30)),
  ]

  first = planned(trays)
  made = planned(trays + [rush(12, 10_30)], first)
  expect late_ids(first) == [] and late_ids(made) == []
  expect load_text(made.queues[0].loads[0]) == "[4, 11, 12] 8:00-10:00 rush"
}
