// A request, with what the search works out about it once.

import ./cost { Cost }
import ./plans { Plan }
import ./previous { promised_trays }
import ./promises { promises_match }
import ./request { Request }
import ./routes { Route, routes_for }

pub data Job {
  request: read Request,
  // These two have an item for each tray.
  routes: List<List<Route>>,
  is_promised: List<Bool>,
}

pub fn Job.new(request: Request, previous: Plan = Plan {}) -> Job {
  claim identical(result.request, request) and promises_match(result, previous)
  claim result.routes.size == request.trays.size

  routes = request.trays.map(tray => routes_for(request.machines, tray))
  Job { request, routes, is_promised: promised_trays(request, previous) }
}

pub fn Job.tray_cost(self, tray: Size, ready_at: Int) -> Cost {
  deadline = @request.trays[tray].deadline
  Cost.of_tray(ready_at, deadline, @request.policy.margin_seconds, @is_promised[tray])
}

pub fn Job.sort_by_deadline(self, edit trays: [Size]) {
  trays.sort_by(tray => (@request.trays[tray].deadline, @request.trays[tray].id))
}
