// What the tracking program gets back. Times are in seconds since 1970, and each index counts from
// 0 in the request's own list.

// Where a tray goes.
pub data Placement {
  tray_id: Int,
  tray_index: Size,
  // 0 is the bottom shelf.
  shelf: Size,
  // From the shelf's left edge to the left edge of the tray's space.
  offset_mm: Int,
  // The tray hasn't been packed yet.
  is_expected: Bool = false,
}

// Why a tray can't be run even alone. It's said of the machine and cycle that come nearest to
// taking it, and a later case is nearer. A tray is overdue if a machine could take it, but it's
// still expected and its time has come.
pub type Obstacle =
  | no_machine_runs_its_cycles
  | test_unavailable
  | too_heavy
  | no_shelf_suits_it
  | overdue

// Why a load doesn't wait any longer than it does.
pub type StartReason = load_is_full | another_load_follows | deadline | wait_limit | downtime | rush

// One run of a machine.
pub data Load {
  cycle_id: Int,
  cycle_index: Size,
  placements: List<Placement>,
  grams: Int,
  is_tested: Bool,
  // When the machine could first run it, once all its trays should be packed. The load is waiting
  // for more trays if `starts_at` is later.
  earliest_start: Int,
  starts_at: Int,
  start_reason: StartReason,
  // When the machine is free again.
  ends_at: Int,
  // When the load has cooled and any test result is in, so that staff may release it.
  ready_at: Int,
}

// A machine's loads, in the order that it runs them.
pub data Queue { machine_id: Int, loads: List<Load> }

// When a tray will be ready, or why it's in no load.
pub type Outlook = ready_at(Int) | unplanned(Obstacle)

pub data LateTray { tray_id: Int, tray_index: Size, outlook: Outlook }

pub data Plan {
  // One for each machine, in the request's order.
  queues: List<Queue> = [],
  // Every tray that won't be ready by its deadline, in the request's order.
  late: List<LateTray> = [],
}
