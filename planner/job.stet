// A request, with what the search works out about it once.

import ./cost { Cost }
import ./request { Request }
import ./routes { Route, routes_for }

pub data Job {
  request: read Request,
  // For each tray.
  routes: List<List<Route>>,
}

pub fn Job.new(request: Request) -> Job {
  Job { request, routes: request.trays.map(tray => routes_for(request.machines, tray)) }
}

pub fn Job.tray_cost(self, tray: Size, ready_at: Int) -> Cost {
  Cost.of_tray(ready_at, @request.trays[tray].deadline, @request.policy.margin_seconds)
}

pub fn Job.sort_by_deadline(self, edit trays: [Size]) {
  trays.sort_by(tray => (@request.trays[tray].deadline, @request.trays[tray].id))
}
