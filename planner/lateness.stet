// Finds the trays that a plan won't have ready in time. It reads the finished loads, and panics if
// the search has lost a tray, placed one twice, or placed one that's overdue.

import ./packing { Batch }
import ./plans { LateTray, Load, Obstacle, Outlook, Queue }
import ./request { Machine, Request, Tray }
import ./routes { obstacle_for, routes_for }
import ./rules
import ./timing { ready_alone }

pub fn late_trays(request: Request, queues: [Queue]) -> List<LateTray> {
  claim rules.places_every_tray(request, queues)
  claim rules.reports_lateness(request, queues, result)
  claim rules.names_obstacles(request, result)
  claim every queue in queues {
    every load in queue.loads { rules.has_none_overdue(request, load) }
  }

  ready = ready_times(queues, request.trays.size)
  var late = List<LateTray>()
  for tray_index, tray in request.trays {
    invariant every entry in late {
      entry.tray_index < tray_index
        and entry.tray_id == request.trays[entry.tray_index].id
        and match entry.outlook {
          :ready_at(time) => ready[entry.tray_index] == time
          :unplanned(_) => ready[entry.tray_index] is none
        }
    }

    invariant every at in 0..tray_index {
      match ready[at] {
        some(time) => rules.is_listed(late, at) == (time > request.trays[at].deadline)
          and not rules.is_overdue(request, request.trays[at])
        none => rules.is_listed(late, at) and rules.cannot_be_planned(request, request.trays[at])
      }
    }

    outlook: Outlook = match ready[tray_index] {
      some(time) => {
        if tray.is_overdue(request.now) { panic("the search placed an overdue tray") }
        if time <= tray.deadline { continue }
        :ready_at(time)
      }
      none => :unplanned(why_unplanned(request, tray))
    }

    late.push(LateTray { tray_id: tray.id, tray_index, outlook })
  }

  late
}

// Whether no late, packed tray would be ready sooner in a load of its own after a machine's last.
pub fn leaves_none_behind(request: Request, queues: [Queue], late: [LateTray]) -> Bool {
  claim if result { rules.leave_none_behind(request, queues, late) }

  for at, machine in request.machines {
    free_at: Int = match queues[at].loads.last() {
      some(last) => last.earliest_start + last.ends_at - last.starts_at
      none => max(request.now, machine.free_at)
    }

    if not has_none_sooner(request, machine, free_at, late) { return false }
  }

  true
}

fn has_none_sooner(request: Request, machine: Machine, free_at: Int, late: [LateTray]) -> Bool {
  claim if result { rules.has_none_sooner(request, machine, free_at, late) }

  late.all(entry => {
    tray = request.trays[entry.tray_index]
    :ready_at(time) = entry.outlook else return true
    tray.is_expected or not is_sooner_alone(machine, free_at, tray, time)
  })
}

fn is_sooner_alone(machine: Machine, free_at: Int, tray: Tray, ready_at: Int) -> Bool {
  claim result or tray.is_expected or every cycle in machine.cycles {
    not rules.is_sooner_alone(machine, cycle, free_at, tray, ready_at)
  }

  for at, cycle in machine.cycles {
    fits = Batch(machine, at).shelf_for(machine, tray) is not none
    if fits and ready_alone(machine, cycle, tray, free_at) < ready_at { return true }
  }

  false
}

fn why_unplanned(request: Request, tray: Tray) -> Obstacle {
  claim rules.cannot_be_planned(request, tray) and rules.is_obstacle(request, tray, result)

  if routes_for(request.machines, tray).is_empty() { return obstacle_for(request.machines, tray) }
  if not tray.is_overdue(request.now) { panic("the search lost a tray") }
  :overdue
}

// Returns when each tray is ready, or none for one that's in no load.
fn ready_times(queues: [Queue], tray_count: Size) -> List<Int?> {
  claim result.size == tray_count
  claim every tray, time in result { rules.times_placed(queues, tray) == Int(time is not none) }
  claim every queue in queues {
    every load in queue.loads { is_noted(result, load) }
  }

  var ready: List<Int?> = List.filled(tray_count, none)
  for queue in queues {
    spec before = ready
    for next, load in queue.loads {
      invariant every tray, time in ready {
        Int(time is not none)
            == Int(before[tray] is not none) + rules.times_in(queue.loads[..next], tray)
          and (before[tray] is none or time == before[tray])
      }

      note(edit ready, load)
    }
  }

  ready
}

fn note(edit ready: [Int?], load: Load) {
  claim is_noted(ready, load)
  claim every tray, time in ready {
    Int(time is not none)
        == Int((old ready)[tray] is not none)
          + load.placements.count(place => place.tray_index == tray)
      and ((old ready)[tray] is none or time == (old ready)[tray])
  }

  for place in load.placements {
    if ready[place.tray_index] is not none { panic("the search placed a tray twice") }
    ready[place.tray_index] = load.ready_at
  }
}

spec fn is_noted(ready: [Int?], load: Load) -> Bool {
  every place in load.placements {
    place.tray_index < ready.size and ready[place.tray_index] == load.ready_at
  }
}
