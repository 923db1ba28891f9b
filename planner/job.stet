// A request, with what the search works out about it once.

import ./cost { Cost }
import ./plans { Plan }
import ./previous { on_time_trays }
import ./promises { promises_match }
import ./request { Request }
import ./routes { Route, routes_for }

pub data Job {
  request: read Request,
  // These all have an item for each tray. One that's overdue has no routes.
  routes: List<List<Route>>,
  // The previous plan had it neither on time nor late.
  is_new: List<Bool>,
  was_on_time: List<Bool>,
  // It was on time, and hasn't changed since.
  is_promised: List<Bool>,
}

// `unchanged` is the previous plan without the trays that have changed.
pub fn Job.new(request: Request, previous: Plan = Plan {}, unchanged: Plan = Plan {}) -> Job {
  claim identical(result.request, request) and promises_match(result, unchanged)
  claim result.routes.size == request.trays.size

  routes = request.trays.map(tray => if tray.is_overdue(request.now) {
    []
  } else {
    routes_for(request.machines, tray)
  })

  was_on_time = on_time_trays(request, previous)
  late = Set.of(previous.late.map(entry => entry.tray_id))
  is_new = List.filled_by(
    request.trays.size,
    at => not was_on_time[at] and not late.has(request.trays[at].id),
  )
  Job { request, routes, is_new, was_on_time, is_promised: on_time_trays(request, unchanged) }
}

pub fn Job.tray_cost(self, tray: Size, ready_at: Int) -> Cost {
  deadline = @request.trays[tray].deadline
  margin = @request.policy.margin_seconds
  Cost.of_tray(ready_at, deadline, margin, @is_promised[tray], @was_on_time[tray])
}

pub fn Job.sort_by_deadline(self, edit trays: [Size]) {
  trays.sort_by(tray => (@request.trays[tray].deadline, @request.trays[tray].id))
}
