// Decides how long a partly full load waits for more trays.

import ./packing { Batch }
import ./plans { StartReason }
import ./request { Machine, Request }
import ./rules
import ./timing { turnaround }

pub data Start { time: Int, reason: StartReason }

// What's right behind a load on its machine. A held load comes with its earliest start.
pub type Behind = nothing | ready_load | held_load(Int)

// `earliest` is when the machine could first run the batch. It only waits while the machine would
// be idle anyway, so no other load is ever held up.
pub fn choose_start(
  request: Request,
  machine: Machine,
  batch: Batch,
  earliest: Int,
  behind: Behind,
) -> Start {
  if batch.has_rush(request.trays) { return Start { time: earliest, reason: :rush } }

  if batch.is_full(machine, request.policy.full_percent) {
    return Start { time: earliest, reason: :load_is_full }
  }

  if behind is :ready_load {
    return Start { time: earliest, reason: :another_load_follows }
  }

  var latest = latest_start(request, machine, batch, earliest)
  if behind is :held_load(its_start) {
    lead = machine.cycles[batch.cycle].run_seconds + request.policy.margin_seconds
    latest.bring_forward(its_start - lead, :another_load_follows)
  }

  Start { ..latest, time: max(earliest, latest.time) }
}

// Returns the first of the limits on a wait, which may already have passed.
fn latest_start(request: Request, machine: Machine, batch: Batch, earliest: Int) -> Start {
  spec timed = machine.cycles[batch.cycle]
  spec spare = request.policy.margin_seconds

  claim every place in batch.placements {
    tray = request.trays[place.tray_index]
    result.time + turnaround(timed, batch.needs_test) + spare <= tray.deadline
      and result.time <= tray.waiting_since + request.policy.max_wait_seconds
  }

  claim every period in machine.downtime {
    period.until <= earliest or result.time + timed.run_seconds + spare <= period.from
  }

  claim batch.placements.is_empty() or is_limit(request, machine, batch, earliest, result)

  cycle = machine.cycles[batch.cycle]
  lead = turnaround(cycle, batch.needs_test) + request.policy.margin_seconds

  var latest = Start { time: Int.max_value(), reason: :deadline }
  for at, place in batch.placements {
    invariant if at == 0 {
      latest.time == Int.max_value()
    } else {
      is_limit(request, machine, batch, earliest, latest)
    }

    tray = request.trays[place.tray_index]
    latest.bring_forward(tray.deadline - lead, :deadline)
    latest.bring_forward(tray.waiting_since + request.policy.max_wait_seconds, :wait_limit)
  }

  // The margin applies here too, since a start that just missed would have to sit out the downtime.
  for period in machine.downtime {
    last_chance = period.from - cycle.run_seconds - request.policy.margin_seconds
    if period.until > earliest { latest.bring_forward(last_chance, :downtime) }
  }

  latest
}

// Whether the time is exactly that of a limit which the reason names.
spec fn is_limit(
  request: Request,
  machine: Machine,
  batch: Batch,
  earliest: Int,
  start: Start,
) -> Bool {
  cycle = machine.cycles.get(batch.cycle) else return false
  margin = request.policy.margin_seconds
  ends_at = start.time + cycle.run_seconds
  ready_at = ends_at + cycle.cooling_seconds + rules.test_seconds(cycle, batch.needs_test)
  match start.reason {
    :deadline => any place in batch.placements {
      request.trays.get(place.tray_index) is some(tray) and ready_at + margin == tray.deadline
    }
    :wait_limit => any place in batch.placements {
      request.trays.get(place.tray_index) is some(tray)
        and start.time == tray.waiting_since + request.policy.max_wait_seconds
    }
    :downtime => any period in machine.downtime {
      period.until > earliest and ends_at + margin == period.from
    }
    :load_is_full | :another_load_follows | :rush => false
  }
}

fn Start.bring_forward(edit self, time: Int, reason: StartReason) {
  if time < @time { self = Start { time, reason } }
}
