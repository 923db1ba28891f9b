import ./planner/plans { LateTray, Load, Placement, Queue }
import ./planner/request { Downtime, Machine, Tray }
import ./planner/samples { hour, machine, minute, peroxide, steam, tray }

fn on_one_machine(trays: [Tray]) -> Request { Request { now: 0, trays, machines: [machine(1)] } }

test "a plan gives shelf positions and times" {
  implant = Tray { ..tray(71), needs_test: true }
  load = Load {
    cycle_id: steam.id,
    cycle_index: 0,
    placements: [
      Placement { tray_id: 70, tray_index: 0, shelf: 0, offset_mm: 0 },
      Placement { tray_id: 71, tray_index: 1, shelf: 0, offset_mm: 300 },
    ],
    grams: 4_000,
    is_tested: true,
    earliest_start: 0,
    starts_at: 0,
    start_reason: :load_is_full,
    ends_at: hour,
    ready_at: 2 * hour,
  }

  expect plan(on_one_machine([tray(70), implant]))
    == Plan { queues: [Queue { machine_id: 1, loads: [load] }], late: [] }
}

test "with no trays, every machine is idle" {
  expect plan(on_one_machine([])) == Plan { queues: [Queue { machine_id: 1, loads: [] }], late: [] }
}

test "a tray that's ready on the dot is on time, and one second later is late" {
  expect plan(on_one_machine([tray(5, 90 * minute)])).late.is_empty()
  expect plan(on_one_machine([tray(5, 90 * minute - 1)])).late
    == [LateTray { tray_id: 5, tray_index: 0, outlook: :ready_at(90 * minute) }]
}

test "a tray that no machine can take is late, and the rest are still planned" {
  planned = plan(on_one_machine([tray(5), Tray { ..tray(6), grams: 40_000 }]))
  expect planned.late == [LateTray { tray_id: 6, tray_index: 1, outlook: :unplanned(:too_heavy) }]
  expect planned.queues[0].loads[0].placements.map(place => place.tray_id) == [5]
}

test "the next load starts while the last one cools, unless the machine is down" {
  downtime = [Downtime { from: 4 * hour - 1, until: 5 * hour }]
  busy = Machine { ..machine(1), free_at: hour, downtime }
  planned = plan(Request { now: 0, trays: List.filled_by(12, id => tray(id)), machines: [busy] })
  expect planned.queues[0].loads.map(load => load.starts_at) == [hour, 2 * hour, 5 * hour]
}

test "a tray that's late anyway gives way to one that can be saved" {
  planned = plan(on_one_machine([tray(1, 0), tray(2, hour, [peroxide.id])]))
  expect planned.late == [LateTray { tray_id: 1, tray_index: 0, outlook: :ready_at(2 * hour) }]
}

test "a bad request gets no plan" {
  expect plan(on_one_machine([tray(1), tray(1)])) fails :duplicate_tray(1)
}
