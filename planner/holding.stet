// The limits on keeping a machine idle for a tray that's still expected. Here `free_at` is when the
// machine would be free for a load, and `start` is the load's earliest start.

import ./plans { Load, Placement }
import ./request { Cycle, Machine, Request, Tray }
import ./rules
import ./timing { earliest_start }

// Whether the load would have an earlier start, but for an expected tray.
pub fn is_held(machine: Machine, cycle: Cycle, free_at: Int, start: Int) -> Bool {
  claim if free_at <= start and rules.avoids(machine.downtime, start, start + cycle.run_seconds) {
    result != rules.is_first_chance(machine.downtime, free_at, cycle.run_seconds, start)
  }

  free_at < start and earliest_start(machine.downtime, free_at, cycle.run_seconds) < start
}

// Whether one of a load's own trays allows that start. If it could have gone sooner, it's waiting,
// which a rush tray never does.
pub fn may_wait(
  request: Request,
  machine: Machine,
  cycle: Cycle,
  tray: Tray,
  free_at: Int,
  start: Int,
  ready_at: Int,
) -> Bool {
  chance = earliest_start(machine.downtime, max(free_at, tray.expected_at()), cycle.run_seconds)
  margin = request.policy.margin_seconds
  chance >= start
    or (not tray.goes_first()
      and ready_at + margin <= tray.deadline
      and start <= tray.waiting_since + request.policy.max_wait_seconds
      and machine.downtime.all(
        period => period.until <= chance or start + cycle.run_seconds + margin <= period.from
      ))
}

// Whether a tray may be behind a load that's held until `start`.
pub fn may_queue(request: Request, tray: Tray, start: Int) -> Bool {
  tray.is_expected or start <= tray.waiting_since + request.policy.max_wait_seconds
}

pub fn all_may_queue(request: Request, placements: [Placement], start: Int) -> Bool {
  placements.all(place => may_queue(request, request.trays[place.tray_index], start))
}

// Whether each of a machine's loads that's held keeps to the limits.
pub fn are_holds_allowed(request: Request, machine: Machine, loads: [Load]) -> Bool {
  spec is_timed = rules.take_turns(request, machine, loads)
    and every load in loads { rules.is_safe(request, machine, load) }
  claim if result and is_timed { rules.hold_harmlessly(request, machine, loads) }

  var free_at: Int = max(request.now, machine.free_at)
  for at, load in loads {
    invariant if is_timed {
      free_at == rules.free_after(request, machine, loads[..at]) and free_at >= request.now
    }

    invariant if is_timed {
      every done in 0..at { rules.is_harmless_hold(request, machine, loads, done) }
    }

    cycle = machine.cycles[load.cycle_index]
    start = load.earliest_start
    if is_held(machine, cycle, free_at, start) {
      for next, place in load.placements {
        invariant if is_timed {
          every done in load.placements[..next] {
            rules.is_held_harmlessly(
              request,
              machine,
              free_at,
              load,
              request.trays[done.tray_index],
            )
          }
        }

        tray = request.trays[place.tray_index]
        if not may_wait(request, machine, cycle, tray, free_at, start, load.ready_at) {
          return false
        }
      }

      if not loads[at + 1..].all(behind => all_may_queue(request, behind.placements, start)) {
        return false
      }
    }

    free_at = start + cycle.run_seconds
  }

  true
}

// Rule 10 follows from the limits on waits and holds.
pub proof fn no_rush_waits(request: Request, machine: Machine, loads: [Load]) {
  require rules.take_turns(request, machine, loads)
    and rules.hold_harmlessly(request, machine, loads)
  require rules.start_for_their_reasons(request, machine, loads)
  require every load in loads {
    rules.is_safe(request, machine, load) and load.earliest_start >= request.now
  }

  claim if rules.is_well_formed(request) { rules.keep_no_rush_waiting(request, machine, loads) }
}
