// How one schedule is ranked against another.

import ./request { Time }

// Lower is better. Costs are compared field by field, so each only settles ties in those above it.
pub data Cost {
  // The trays that are ready after their cutoffs. These come before all else, by rules 4 and 8.
  missed_cutoffs: Int = 0,
  late_rush_trays: Int = 0,
  // The sum of the rush trays' ready times.
  rush_total: i128 = 0,
  // A stranded tray gives way to rush trays, but still comes before those that have changed.
  late_stranded_trays: Int = 0,
  // The trays that are late and were on time, whether they've changed or not.
  newly_late: Int = 0,
  late_trays: Int = 0,
  late_seconds: i128 = 0,
  // The trays that are late, or have less than the policy's margin to spare.
  tight_trays: Int = 0,
  loads: Int = 0,
  // The sum of the trays' ready times.
  ready_total: i128 = 0,
}

pub Cost is Ordered

// All that a tray's cost depends on, but for when it's ready.
pub data Stakes {
  deadline: Time,
  // It has the policy's margin to spare if it's ready by then.
  safe_until: Int,
  // The latest that a rule lets it be ready, if any does. Job.new and Job.around each give these.
  cutoff: Int? = none,
  is_rush: Bool = false,
  was_on_time: Bool = false,
  // It has lost its promise, and so its cutoff (stranded.stet).
  is_stranded: Bool = false,
}

// Adds the cost of one tray. No field falls as `ready_at` rises, which the search's pruning relies
// on.
pub inline fn Cost.add_tray(edit self, tray: Stakes, ready_at: Int) {
  @ready_total += ready_at
  if tray.is_rush { @rush_total += ready_at }
  if tray.cutoff is some(time) and ready_at > time { @missed_cutoffs += 1 }
  if ready_at <= tray.safe_until { return }

  @tight_trays += 1
  if ready_at <= tray.deadline { return }

  @late_trays += 1
  @late_seconds += ready_at - tray.deadline
  if tray.was_on_time { @newly_late += 1 }
  if tray.is_stranded { @late_stranded_trays += 1 }
  if tray.is_rush { @late_rush_trays += 1 }
}

pub type Total = i128 where it >= 0

// The part of a whole schedule's cost that settles where rush trays go.
pub fn Cost.rush_rank(self) -> (Total, Total, Total) {
  (@missed_cutoffs, @late_rush_trays, @rush_total)
}

// The part that settles how late any tray is.
pub fn Cost.lateness_rank(self) -> (Total, Total, Total, Total, Total, Total, Total) {
  (
    @missed_cutoffs,
    @late_rush_trays,
    @rush_total,
    @late_stranded_trays,
    @newly_late,
    @late_trays,
    @late_seconds,
  )
}

pub fn Cost.plus(self, other: Cost) -> Cost {
  Cost {
    missed_cutoffs: @missed_cutoffs + other.missed_cutoffs,
    late_rush_trays: @late_rush_trays + other.late_rush_trays,
    rush_total: @rush_total + other.rush_total,
    late_stranded_trays: @late_stranded_trays + other.late_stranded_trays,
    newly_late: @newly_late + other.newly_late,
    late_trays: @late_trays + other.late_trays,
    late_seconds: @late_seconds + other.late_seconds,
    tight_trays: @tight_trays + other.tight_trays,
    loads: @loads + other.loads,
    ready_total: @ready_total + other.ready_total,
  }
}

pub fn Cost.minus(self, other: Cost) -> Cost {
  Cost {
    missed_cutoffs: @missed_cutoffs - other.missed_cutoffs,
    late_rush_trays: @late_rush_trays - other.late_rush_trays,
    rush_total: @rush_total - other.rush_total,
    late_stranded_trays: @late_stranded_trays - other.late_stranded_trays,
    newly_late: @newly_late - other.newly_late,
    late_trays: @late_trays - other.late_trays,
    late_seconds: @late_seconds - other.late_seconds,
    tight_trays: @tight_trays - other.tight_trays,
    loads: @loads - other.loads,
    ready_total: @ready_total - other.ready_total,
  }
}
