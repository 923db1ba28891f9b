// Finds the trays that a plan won't have ready in time.

import ./plans { LateTray, Outlook, Queue }
import ./request { Request }
import ./routes { obstacle_for }

pub fn late_trays(request: Request, queues: [Queue]) -> List<LateTray> {
  var ready: List<Int?> = List.filled(request.trays.size, none)
  for queue in queues {
    for load in queue.loads {
      for place in load.placements { ready[place.tray_index] = load.ready_at }
    }
  }

  var late = List<LateTray>()
  for tray_index, tray in request.trays {
    outlook: Outlook = match ready[tray_index] {
      some(time) => if time <= tray.deadline { continue } else { :ready_at(time) }
      none => :unplanned(obstacle_for(request.machines, tray))
    }

    late.push(LateTray { tray_id: tray.id, tray_index, outlook })
  }

  late
}
