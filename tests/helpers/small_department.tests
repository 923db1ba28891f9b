// The department that the worked examples use. Each machine has cycles A and B, and one shelf that
// takes three trays. A load runs for an hour and cools for half an hour, and a test takes another
// half hour. A time such as 8_20 is 08:20.

import ../../planner/plans { Load, Plan }
import ../../planner/request { Cycle, Machine, Millimeters, Policy, Request, Shelf, Tray }
import ../../planner/samples { hour, minute, shelf, space, steam, tray }
import ../../sterilizer { plan }
import ./inspector { inspect }

pub const cycle_a = steam
pub const cycle_b = Cycle { ..steam, id: 2 }

pub const policy = Policy {
  max_wait_seconds: 2 * hour,
  margin_seconds: 10 * minute,
  full_percent: 100,
}

pub fn at(clock: Int) -> Int { clock / 100 * hour + clock % 100 * minute }

// An idle machine, whose shelf is 900 mm wide.
pub fn three_wide(id: Int = 1) -> Machine {
  Machine { id, cycles: [cycle_a, cycle_b], shelves: [Shelf { ..shelf, space: space(900, 200) }] }
}

// Their ids count from 1.
pub fn idle_machines(count: Size) -> List<Machine> {
  List.filled_by(count, on => three_wide(on + 1))
}

// A tray for cycle A, which is 300 mm wide.
pub fn packed(id: Int, since: Int = 8_00, due: Int = 16_00) -> Tray {
  Tray { ..tray(id, at(due), [cycle_a.id]), waiting_since: at(since) }
}

pub fn expected(id: Int, since: Int, due: Int = 16_00) -> Tray {
  Tray { ..packed(id, since, due), is_expected: true }
}

pub fn rush(id: Int, since: Int = 8_00, due: Int = 16_00) -> Tray { marked(packed(id, since, due)) }

// Trays 1 to 3.
pub fn full_load(due: Int = 16_00) -> List<Tray> { [1, 2, 3].map(id => packed(id, due: due)) }

pub fn marked(one: Tray) -> Tray { Tray { ..one, is_rush: true } }

pub fn tested(one: Tray) -> Tray { Tray { ..one, needs_test: true } }

pub fn for_b(one: Tray) -> Tray { Tray { ..one, cycles: [cycle_b.id] } }

pub fn for_either(one: Tray) -> Tray { Tray { ..one, cycles: [cycle_a.id, cycle_b.id] } }

pub fn with_width(one: Tray, width_mm: Millimeters) -> Tray {
  Tray { ..one, space: space(width_mm) }
}

pub fn department(trays: [Tray], now: Int = 8_00, machines: [Machine] = [three_wide()]) -> Request {
  Request { now: at(now), trays, machines, policy }
}

// Plans the trays in this department, and has the inspector check the plan.
pub fn planned(
  trays: [Tray],
  previous: Plan = Plan {},
  now: Int = 8_00,
  machines: [Machine] = [three_wide()],
) -> Plan {
  inspected_plan(department(trays, now, machines), previous)
}

pub fn inspected_plan(request: Request, previous: Plan = Plan {}) -> Plan {
  made = plan(request, previous)
  inspect(request, made)
  made
}

// Each load's trays, start and ready time, with a bar between machines.
pub fn timetable(made: Plan) -> Text { each_load(made, load_times) }

pub fn timetable_with_reasons(made: Plan) -> Text { each_load(made, load_with_reason) }

pub fn load_with_reason(load: Load) -> Text { "{load_times(load)} {load.start_reason.name}" }

fn each_load(made: Plan, describe: fn(Load) -> Text) -> Text {
  made.queues.map(queue => queue.loads.map(describe).join(", ")).join(" | ")
}

fn load_times(load: Load) -> Text {
  ids = load.placements.map(place => place.tray_id).sorted()
  "{ids} {clock_text(load.starts_at)}-{clock_text(load.ready_at)}"
}

fn clock_text(time: Int) -> Text { "{time / hour}:{(time % hour / minute).zero_pad(2)}" }
