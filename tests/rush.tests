// Trays that someone is waiting for. Each machine here takes three trays. A time such as 8_20 is
// 08:20.

import ../planner/plans { Load, Plan }
import ../planner/request { Cycle, Machine, Policy, Request, Shelf, Tray }
import ../planner/samples { hour, minute, shelf, space, steam, tray }
import ../sterilizer { plan }
import ./inspector { inspect }

const cycle_a = steam
const cycle_b = Cycle { ..steam, id: 2 }

const three_wide = Machine {
  id: 1,
  cycles: [cycle_a, cycle_b],
  shelves: [Shelf { ..shelf, space: space(900, 200) }],
}

const policy = Policy { max_wait_seconds: 2 * hour, margin_seconds: 10 * minute, full_percent: 100 }

fn at(clock: Int) -> Int { clock / 100 * hour + clock % 100 * minute }

fn packed(id: Int, due: Int = 16_00, cycle: Cycle = cycle_a) -> Tray {
  Tray { ..tray(id, at(due), [cycle.id]), waiting_since: at(8_00) }
}

fn rush(id: Int, due: Int = 16_00, cycle: Cycle = cycle_a) -> Tray {
  Tray { ..packed(id, due, cycle), is_rush: true }
}

fn expected(one: Tray, since: Int) -> Tray {
  Tray { ..one, waiting_since: at(since), is_expected: true }
}

fn planned(
  trays: [Tray],
  previous: Plan = Plan {},
  now: Int = 8_00,
  machines: [Machine] = [three_wide],
) -> Plan {
  request = Request { now: at(now), trays, machines, policy }
  made = plan(request, previous)
  inspect(request, made)
  made
}

// Each load's trays, start, ready time and start reason, with a bar between machines.
fn timetable(made: Plan) -> Text {
  made.queues.map(queue => queue.loads.map(load_text).join(", ")).join(" | ")
}

fn load_text(load: Load) -> Text {
  ids = load.placements.map(place => place.tray_id).sorted()
  "{ids} {clock_text(load.starts_at)}-{clock_text(load.ready_at)} {load.start_reason.name}"
}

fn clock_text(time: Int) -> Text { "{time / hour}:{(time % hour / minute).zero_pad(2)}" }

test "a load with a rush tray starts at once, however empty it is" {
  expect timetable(planned([rush(1), packed(2)])) == "[1, 2] 8:00-9:30 rush"
  expect timetable(planned([packed(1), packed(2)])) == "[1, 2] 10:00-11:30 wait_limit"
}

test "its reason is rush even if it's full" {
  expect timetable(planned([rush(1), packed(2), packed(3)])) == "[1, 2, 3] 8:00-9:30 rush"
}

test "the mark does nothing until the tray is packed" {
  first = planned([expected(rush(1), 8_30)])
  expect timetable(first) == "[1] 10:30-12:00 wait_limit"
  expect first == planned([expected(packed(1), 8_30)])

  arrived = Tray { ..rush(1), waiting_since: at(8_30) }
  expect timetable(planned([arrived], first, now: 8_30)) == "[1] 8:30-10:00 rush"
}
