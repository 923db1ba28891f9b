// What the tracking program gets back. Times are in seconds since 1970, and each index counts from
// 0 in the request's own list.

// Where a tray goes.
pub data Placement {
  tray_id: Int,
  tray_index: Size,
  // 0 is the bottom shelf.
  shelf: Size,
  // From the shelf's left edge to the left edge of the tray's space.
  offset_mm: Int,
}

// Why a tray can't be run even alone. It's said of the machine and cycle that come nearest to
// taking it, and a later case is nearer.
pub type Obstacle = no_machine_runs_its_cycles | test_unavailable | too_heavy | no_shelf_suits_it
