// Trays that are still on their way, in a department with one small machine. A time such as 8_20
// is 08:20.

import ../planner/plans { LateTray, Obstacle, Plan }
import ../planner/request { Cycle, Machine, Policy, Request, Shelf, Tray }
import ../planner/samples { hour, minute, shelf, space, steam, tray }
import ../sterilizer { plan }
import ./inspector { inspect }

const cycle_a = steam
const cycle_b = Cycle { ..steam, id: 2 }

const three_wide = Machine {
  id: 1,
  cycles: [cycle_a, cycle_b],
  shelves: [Shelf { ..shelf, space: space(900, 200) }],
}

const policy = Policy { max_wait_seconds: 2 * hour, margin_seconds: 10 * minute, full_percent: 100 }

fn at(clock: Int) -> Int { clock / 100 * hour + clock % 100 * minute }

fn packed(id: Int, since: Int = 8_00, due: Int = 16_00, cycle: Cycle = cycle_a) -> Tray {
  Tray { ..tray(id, at(due), [cycle.id]), waiting_since: at(since) }
}

fn expected(id: Int, since: Int, due: Int = 16_00, cycle: Cycle = cycle_a) -> Tray {
  Tray { ..packed(id, since, due, cycle), is_expected: true }
}

fn planned(
  trays: [Tray],
  now: Int = 8_00,
  previous: Plan = Plan {},
  machine: Machine = three_wide,
) -> Plan {
  request = Request { now: at(now), trays, machines: [machine], policy }
  made = plan(request, previous)
  inspect(request, made)
  made
}

// Each load's trays, start and ready time.
fn timetable(made: Plan) -> Text {
  made.queues[0].loads
    .map(load => {
      ids = load.placements.map(place => place.tray_id).sorted()
      "{ids} {clock_text(load.starts_at)}-{clock_text(load.ready_at)}"
    })
    .join(", ")
}

fn clock_text(time: Int) -> Text { "{time / hour}:{(time % hour / minute).zero_pad(2)}" }

fn full_load() -> List<Tray> { [packed(1), packed(2), packed(3)] }

test "an expected tray whose time has come is in no load, and is listed as overdue" {
  made = planned([expected(4, each(8_20, 7_00), 10_00, cycle_b)] + full_load(), now: 8_20)
  expect timetable(made) == "[1, 2, 3] 8:20-9:50"
  expect made.late == [LateTray { tray_id: 4, tray_index: 0, outlook: :unplanned(:overdue) }]
}

test "an overdue tray that no machine could take is given that reason" {
  (stuck, obstacle) = each(
    (Tray { ..expected(4, 8_20), cycles: [9] }, Obstacle.no_machine_runs_its_cycles),
    (Tray { ..expected(4, 8_20), space: space(901) }, Obstacle.no_shelf_suits_it),
  )

  expect planned(full_load() + [stuck], now: 8_20).late
    == [LateTray { tray_id: 4, tray_index: 3, outlook: :unplanned(obstacle) }]
}
