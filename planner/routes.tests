import ./request { Cycle }
import ./samples { machine, peroxide, space, steam, tray }

test "a tray has a route through each machine and cycle that could take it" {
  machines = [machine(1, [peroxide]), machine(2, [steam, peroxide])]
  either = tray(1, cycles: [steam.id, peroxide.id])
  expect routes_for(machines, either).map(route => (route.machine, route.cycle))
    == [(0, 0), (1, 0), (1, 1)]

  expect routes_for(machines, Tray { ..either, grams: 10_001 }) == [Route { machine: 1, cycle: 0 }]
}

test "a tray with no route is told what's in its way" {
  machines = [machine(1, [Cycle { ..steam, test: :unavailable }])]
  (stuck, obstacle) = each(
    (tray(1, cycles: []), Obstacle.no_machine_runs_its_cycles),
    (tray(1, cycles: [peroxide.id]), Obstacle.no_machine_runs_its_cycles),
    (Tray { ..tray(1), needs_test: true }, Obstacle.test_unavailable),
    (Tray { ..tray(1), grams: 30_001 }, Obstacle.too_heavy),
    (Tray { ..tray(1), grams: 20_001 }, Obstacle.no_shelf_suits_it),
    (Tray { ..tray(1), space: space(601) }, Obstacle.no_shelf_suits_it),
  )

  expect routes_for(machines, stuck).is_empty()
  expect obstacle_for(machines, stuck) == obstacle
}
