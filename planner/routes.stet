// Where a tray could go if it had a machine to itself.

import ./packing { Batch, accepts }
import ./plans { Obstacle }
import ./request { Machine, Tray }
import ./rules

// The index of a machine, and of one of its cycles.
pub data Route { machine: Size, cycle: Size }

pub fn routes_for(machines: [Machine], tray: Tray) -> List<Route> {
  claim result.is_empty() == rules.fits_nowhere(machines, tray)

  var found = List<Route>()
  for at, machine in machines {
    for cycle in 0..machine.cycles.size {
      if Batch(machine, cycle).shelf_for(machine, tray) is not none {
        found.push(Route { machine: at, cycle })
      }
    }
  }

  found
}

// Says why a tray has no routes.
pub fn obstacle_for(machines: [Machine], tray: Tray) -> Obstacle {
  claim rules.is_nearest_obstacle(machines, tray, result)

  cycles = machines.flat_map(machine => machine.cycles)
  if not cycles.any(cycle => tray.cycles.has(cycle.id)) { return :no_machine_runs_its_cycles }
  if not cycles.any(cycle => accepts(cycle, tray)) { return :test_unavailable }
  if not cycles.any(cycle => accepts(cycle, tray) and tray.grams <= cycle.max_grams) {
    return :too_heavy
  }

  :no_shelf_suits_it
}
