// What the tracking program passes in.

import ./rules

// The last second of the year 9999. A time in milliseconds is beyond it, and so is refused.
export const end_of_time = 253_402_300_799

// Seconds since 1970, as time() gives them.
pub type Time = Int where 0 <= it <= end_of_time
pub type Seconds = Int where 0 <= it <= 0xffff_ffff
pub type Grams = Int where 1 <= it <= 0xffff_ffff
pub type Millimeters = Int where 1 <= it <= 0xffff_ffff
pub type Percent = Int where 0 <= it <= 100

// The room that a shelf has, or that a tray needs with the clearance around it. Trays stand side by
// side along a shelf's width, and are never stacked or turned.
pub data Space { width_mm: Millimeters, depth_mm: Millimeters, height_mm: Millimeters }

// Which of a machine's shelves a tray may go on.
pub type Level = any_shelf | bottom_shelf | top_shelf

pub data Tray {
  id: Int,
  // The ids of the cycles that it's approved for.
  cycles: List<Int>,
  grams: Grams,
  space: Space,
  level: Level = :any_shelf,
  // Its load has to be tested, as an implant's does.
  needs_test: Bool = false,
  // When it was packed and began to wait for a machine, or if it's expected, when it should be.
  waiting_since: Time,
  // When it has to be ready.
  deadline: Time,
  // It's still on its way, so its weight and size are only estimates.
  is_expected: Bool = false,
  // Someone is waiting for it, so it goes first. This does nothing while it's still expected.
  is_rush: Bool = false,
}

// Whether it's a rush tray, which it only is once it's packed.
pub fn Tray.goes_first(self) -> Bool { @is_rush and not @is_expected }

// Whether the tray should have been packed by now, and hasn't been.
pub fn Tray.is_overdue(self, now: Time) -> Bool { @is_expected and @waiting_since <= now }

// When the tray should be packed, or 0 if it already is.
pub fn Tray.expected_at(self) -> Time {
  if @is_expected { @waiting_since } else { 0 }
}

// When a cycle's loads are tested, and how long the result takes after cooling.
pub type Test = unavailable | on_request(Seconds) | every_load(Seconds)

// A cycle as one machine runs it. Another machine may have other times and limits for the same id.
pub data Cycle {
  id: Int,
  max_grams: Grams,
  // How long the machine is occupied, from loading to unloading.
  run_seconds: Seconds,
  // A load cools outside the machine, which is free meanwhile.
  cooling_seconds: Seconds,
  test: Test,
} where run_seconds > 0, "a cycle's run_seconds can't be 0"

pub data Shelf { space: Space, max_grams: Grams }

// A time when a machine can't run. A run may end at `from`, or start at `until`.
pub data Downtime { from: Time, until: Time }
  where from < until, "a downtime has to end after it begins"

pub data Machine {
  id: Int,
  cycles: List<Cycle>,
  // From the bottom up.
  shelves: List<Shelf>,
  // When its current run ends. Any time in the past means that it's idle.
  free_at: Time = 0,
  // These may overlap, and be in any order.
  downtime: List<Downtime> = [],
}

// When a partly full load may wait for more trays. With all zeros, none does.
pub data Policy {
  // A load stops waiting once one of its trays is this long past its `waiting_since`.
  max_wait_seconds: Seconds = 0,
  // A wait ends this long before the last safe moment, which leaves staff time to start the
  // machine.
  margin_seconds: Seconds = 0,
  // A load is full once it has this much of either the weight or the shelf width that it may have.
  full_percent: Percent = 0,
}

pub data Request {
  now: Time,
  // The trays that aren't in a machine yet.
  trays: List<Tray>,
  machines: List<Machine>,
  policy: Policy = Policy {},
}

pub fn Request.without_expected(self) -> Request {
  claim identical(result, rules.without_expected(self))

  Request { ..self, trays: @trays.filter(tray => not tray.is_expected) }
}

// Why a request was refused. Each case has the id of the tray or machine that's at fault.
pub type Problem =
  | duplicate_tray(Int)
  | tray_from_future(Int)
  | duplicate_machine(Int)
  | machine_repeats_cycle(Int)

// Refuses a request whose plan would be ambiguous, or could start a load without one of its trays.
pub fn Request.validate(self) fails Problem {
  claim succeeds == rules.is_well_formed(self)
  claim if fails Problem(problem) { rules.is_at_fault(self, problem) }

  if repeated(@trays.map(tray => tray.id)) is some(id) { fail :duplicate_tray(id) }
  if repeated(@machines.map(machine => machine.id)) is some(id) { fail :duplicate_machine(id) }

  for tray in @trays {
    if tray.waiting_since > @now and not tray.is_expected { fail :tray_from_future(tray.id) }
  }

  for machine in @machines {
    if repeated(machine.cycles.map(cycle => cycle.id)) is not none {
      fail :machine_repeats_cycle(machine.id)
    }
  }
}

fn repeated(ids: [Int]) -> Int? {
  claim (result is none) == rules.are_distinct(ids)
  claim if result is some(id) { rules.is_repeated(ids, id) }

  var seen = Set<Int>()
  for at, id in ids {
    invariant every other: Int { seen.has(other) == ids[..at].has(other) }

    if seen.has(id) { return id }
    seen.add(id)
  }

  none
}
