// Ordinary trays and machines, for tests to vary.

import ./request { Cycle, Machine, Millimeters, Shelf, Space, Time, Tray }

pub const minute = 60
pub const hour = 3600

// A load of this cycle is ready in an hour and a half, or in two hours if it's tested.
pub const steam = Cycle {
  id: 1,
  max_grams: 30_000,
  run_seconds: hour,
  cooling_seconds: 30 * minute,
  test: :on_request(30 * minute),
}

// A load of this cycle is ready in an hour.
pub const peroxide = Cycle {
  id: 2,
  max_grams: 10_000,
  run_seconds: 30 * minute,
  cooling_seconds: 0,
  test: :every_load(30 * minute),
}

pub fn space(width_mm: Millimeters, height_mm: Millimeters = 100) -> Space {
  Space { width_mm, depth_mm: 600, height_mm }
}

pub const shelf = Shelf { space: space(600, 200), max_grams: 20_000 }

// Four of these fill the shelves of a sample machine.
pub fn tray(id: Int, deadline: Time = 24 * hour, take cycles: List<Int> = [steam.id]) -> Tray {
  Tray { id, cycles, grams: 2_000, space: space(300), waiting_since: 0, deadline }
}

pub fn machine(id: Int, take cycles: List<Cycle> = [steam, peroxide]) -> Machine {
  Machine { id, cycles, shelves: [shelf, shelf] }
}
