// The rules of NOTES.md, as the claims use them. They share no code with the planner, so that one
// slip can't change both.

import ./request { Cycle, Downtime }

// Whether a run from `start` to `end` misses all of a machine's downtime.
pub spec fn avoids(downtime: [Downtime], start: Int, end: Int) -> Bool {
  every period in downtime { end <= period.from or period.until <= start }
}

// Whether `start` is the first time, at or after `from`, that leaves room for a whole run.
pub spec fn is_first_chance(downtime: [Downtime], from: Int, run: Int, start: Int) -> Bool {
  start >= from
    and avoids(downtime, start, start + run)
    and every time in from..start { not avoids(downtime, time, time + run) }
}

// How long a load's test takes.
pub spec fn test_seconds(cycle: Cycle, is_asked_for: Bool) -> Int {
  if cycle.test is :every_load(seconds) { return seconds }
  if is_asked_for and cycle.test is :on_request(seconds) { return seconds }
  0
}
