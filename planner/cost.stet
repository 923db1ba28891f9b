// How one schedule is ranked against another.

import ./request { Seconds, Time }

// Lower is better. Costs are compared field by field, so each only settles ties in those above it.
pub data Cost {
  // The trays that are ready after the time that the job promises them.
  broken_promises: Int = 0,
  // The trays that are late and were on time in the previous plan, whether they've changed or not.
  newly_late: Int = 0,
  late_trays: Int = 0,
  late_seconds: i128 = 0,
  // The trays that are late, or have less than the policy's margin to spare.
  tight_trays: Int = 0,
  loads: Int = 0,
  // The sum of the trays' ready times.
  ready_total: i128 = 0,
}

pub Cost is Ordered

// The cost of one tray. No field falls as `ready_at` rises, which the search's pruning relies on.
pub fn Cost.of_tray(
  ready_at: Int,
  deadline: Time,
  margin: Seconds,
  promised_by: Int?,
  was_on_time: Bool,
) -> Cost {
  Cost {
    broken_promises: Int(promised_by is some(time) and ready_at > time),
    newly_late: Int(was_on_time and ready_at > deadline),
    late_trays: Int(ready_at > deadline),
    late_seconds: max(ready_at - deadline, 0),
    tight_trays: Int(ready_at > deadline - margin),
    ready_total: ready_at,
  }
}

pub fn Cost.plus(self, other: Cost) -> Cost {
  Cost {
    broken_promises: @broken_promises + other.broken_promises,
    newly_late: @newly_late + other.newly_late,
    late_trays: @late_trays + other.late_trays,
    late_seconds: @late_seconds + other.late_seconds,
    tight_trays: @tight_trays + other.tight_trays,
    loads: @loads + other.loads,
    ready_total: @ready_total + other.ready_total,
  }
}

pub fn Cost.minus(self, other: Cost) -> Cost {
  Cost {
    broken_promises: @broken_promises - other.broken_promises,
    newly_late: @newly_late - other.newly_late,
    late_trays: @late_trays - other.late_trays,
    late_seconds: @late_seconds - other.late_seconds,
    tight_trays: @tight_trays - other.tight_trays,
    loads: @loads - other.loads,
    ready_total: @ready_total - other.ready_total,
  }
}
