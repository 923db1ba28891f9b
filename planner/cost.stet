// How one schedule is ranked against another.

import ./request { Seconds, Time }

// Lower is better. Costs are compared field by field, so each only settles ties in those above it.
pub data Cost {
  // The trays that are ready after the time that the job promises them, and are rush trays or lack
  // their margin. These come before all else, by rules 4 and 8.
  broken_promises: Int = 0,
  late_rush_trays: Int = 0,
  // The sum of the rush trays' ready times.
  rush_total: i128 = 0,
  // The trays that are late and were on time in the previous plan, whether they've changed or not.
  // One whose promise has lapsed counts for more than all those that have changed.
  newly_late: Int = 0,
  late_trays: Int = 0,
  late_seconds: i128 = 0,
  // The trays that are late, or have less than the policy's margin to spare.
  tight_trays: Int = 0,
  loads: Int = 0,
  // The sum of the trays' ready times.
  ready_total: i128 = 0,
}

pub Cost is Ordered

// The cost of one tray. No field falls as `ready_at` rises, which the search's pruning relies on.
pub fn Cost.of_tray(
  ready_at: Int,
  deadline: Time,
  margin: Seconds,
  promised_by: Int?,
  was_on_time: Bool,
) -> Cost {
  if ready_at <= deadline - margin { return Cost { ready_total: ready_at } }

  broken_promises = Int(promised_by is some(time) and ready_at > time)
  tight = Cost { broken_promises, tight_trays: 1, ready_total: ready_at }
  if ready_at <= deadline { return tight }

  Cost { ..tight, newly_late: Int(was_on_time), late_trays: 1, late_seconds: ready_at - deadline }
}

// What a rush tray costs on top of that. No field falls here either. Having its margin doesn't
// excuse a broken promise, as it does for any other tray.
pub fn Cost.of_rush(ready_at: Int, deadline: Time, margin: Seconds, promised_by: Int?) -> Cost {
  is_broken = ready_at <= deadline - margin and promised_by is some(time) and ready_at > time
  Cost {
    broken_promises: Int(is_broken),
    late_rush_trays: Int(ready_at > deadline),
    rush_total: ready_at,
  }
}

pub type Total = i128 where it >= 0

// The part of a whole schedule's cost that settles where rush trays go.
pub fn Cost.rush_rank(self) -> (Total, Total, Total) {
  (@broken_promises, @late_rush_trays, @rush_total)
}

// The part that settles how late any tray is.
pub fn Cost.lateness_rank(self) -> (Total, Total, Total, Total, Total, Total) {
  (@broken_promises, @late_rush_trays, @rush_total, @newly_late, @late_trays, @late_seconds)
}

pub fn Cost.plus(self, other: Cost) -> Cost {
  Cost {
    broken_promises: @broken_promises + other.broken_promises,
    late_rush_trays: @late_rush_trays + other.late_rush_trays,
    rush_total: @rush_total + other.rush_total,
    newly_late: @newly_late + other.newly_late,
    late_trays: @late_trays + other.late_trays,
    late_seconds: @late_seconds + other.late_seconds,
    tight_trays: @tight_trays + other.tight_trays,
    loads: @loads + other.loads,
    ready_total: @ready_total + other.ready_total,
  }
}

pub fn Cost.minus(self, other: Cost) -> Cost {
  Cost {
    broken_promises: @broken_promises - other.broken_promises,
    late_rush_trays: @late_rush_trays - other.late_rush_trays,
    rush_total: @rush_total - other.rush_total,
    newly_late: @newly_late - other.newly_late,
    late_trays: @late_trays - other.late_trays,
    late_seconds: @late_seconds - other.late_seconds,
    tight_trays: @tight_trays - other.tight_trays,
    loads: @loads - other.loads,
    ready_total: @ready_total - other.ready_total,
  }
}
