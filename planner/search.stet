// Looks for the schedule with the lowest cost.

import ./request { Request }
import ./routes { routes_for }
import ./schedule { Schedule }

// Returns a schedule with every tray that some machine can take.
pub fn best_schedule(request: Request) -> Schedule {
  routes = request.trays.map(tray => routes_for(request.machines, tray))
  var trays =
    List.filled_by(request.trays.size, tray => tray).filter(tray => not routes[tray].is_empty())
  trays.sort_by(tray => (request.trays[tray].deadline, request.trays[tray].id))

  var schedule = Schedule(request)
  for tray in trays { schedule.insert(request, tray, routes[tray]) }
  schedule
}
