// A request, with what the search works out about it once.

import ./cost { Cost }
import ./plans { Plan }
import ./previous { on_time_trays }
import ./promises { promises_match }
import ./request { Request }
import ./routes { Route, routes_for }
import ./rules

pub data Job {
  request: read Request,
  // These all have an item for each tray. One that's overdue has no routes.
  routes: List<List<Route>>,
  // The previous plan had it neither on time nor late, and it isn't a rush tray, so it's placed
  // last.
  is_new: List<Bool>,
  was_on_time: List<Bool>,
  // When it has to be ready, before all else, unless it has the margin to spare and isn't rush.
  promised_by: List<Int?>,
  // Its promise has lapsed, so it comes after the rush trays, though still before all others.
  has_lapsed: List<Bool>,
  // The rush trays that some machine can take.
  rush_trays: List<Size>,
  // Some tray is expected, so a run may be held.
  has_expected: Bool,
  // Some load of the previous plan had a tray that was expected.
  had_expected: Bool,
}

// `unchanged` is the previous plan without the trays that have changed. Each tray that it had on
// time is promised by its deadline.
pub fn Job.new(request: Request, previous: Plan = Plan {}, unchanged: Plan = Plan {}) -> Job {
  from request
  claim identical(result.request, request) and promises_match(result, unchanged)
  claim result.routes.size == request.trays.size
  claim result.has_expected == request.trays.any(tray => tray.is_expected)

  routes = request.trays.map(tray => if tray.is_overdue(request.now) {
    []
  } else {
    routes_for(request.machines, tray)
  })

  was_on_time = on_time_trays(request, previous)
  late = Set.of(previous.late.map(entry => entry.tray_id))
  is_new = List.filled_by(
    request.trays.size,
    at => not was_on_time[at]
      and not late.has(request.trays[at].id)
      and not request.trays[at].goes_first(),
  )
  is_promised = on_time_trays(request, unchanged)
  promised_by: List<Int?> = List.filled_by(request.trays.size, at => if is_promised[at] {
    Int(request.trays[at].deadline)
  } else {
    none
  })

  has_lapsed = List.filled(request.trays.size, false)
  var rush_trays = List<Size>()
  for at, tray in request.trays {
    if tray.goes_first() and not routes[at].is_empty() { rush_trays.push(at) }
  }

  has_expected = request.trays.any(tray => tray.is_expected)
  had_expected = previous.queues.any(
    queue => queue.loads.any(load => load.placements.any(place => place.is_expected))
  )

  Job {
    request,
    routes,
    is_new,
    was_on_time,
    promised_by,
    has_lapsed,
    rush_trays,
    has_expected,
    had_expected,
  }
}

// The job of adding the expected trays to a plan of the packed ones. Each of those is promised the
// time that it has in that plan.
pub fn Job.around(request: Request, packed_plan: Plan) -> Job {
  claim identical(result.request, request)

  ready = ready_by_id(packed_plan)
  promised_by = request.trays.map(tray => ready.get(tray.id))
  Job { ..Job(request, packed_plan, packed_plan), promised_by }
}

// Ends each promise that those ready times wouldn't keep. A time of 0 is for a tray that's in no
// run.
pub fn Job.with_promises_lapsed(take self, ready_times: [Int]) -> Job {
  for tray, ready_at in ready_times {
    if @promised_by[tray] is some(time) and (ready_at == 0 or ready_at > time) {
      @promised_by[tray] = none
      @has_lapsed[tray] = true
    }
  }

  self
}

pub fn ready_by_id(plan: Plan) -> Map<Int, Int> {
  claim every id: Int {
    if result.get(id) is some(time) { rules.is_ready_no_sooner(plan.queues, id, time) }
  }

  var ready = Map<Int, Int>()
  for queue in plan.queues {
    for load in queue.loads {
      for place in load.placements { ready[place.tray_id] = load.ready_at }
    }
  }

  ready
}

pub fn Job.is_rush(self, tray: Size) -> Bool { @request.trays[tray].goes_first() }

pub fn Job.tray_cost(self, tray: Size, ready_at: Int) -> Cost {
  usual = @usual_cost(tray, ready_at)
  if @rush_trays.is_empty() { usual } else { usual.plus(@rush_cost(tray, ready_at)) }
}

// What the tray would cost in a department with no rush trays.
pub fn Job.usual_cost(self, tray: Size, ready_at: Int) -> Cost {
  deadline = @request.trays[tray].deadline
  margin = @request.policy.margin_seconds
  Cost.of_tray(ready_at, deadline, margin, @promised_by[tray], @was_on_time[tray])
}

// What it costs on top of that in one that has some.
pub fn Job.rush_cost(self, tray: Size, ready_at: Int) -> Cost {
  deadline = @request.trays[tray].deadline
  var cost = Cost {}
  if @is_rush(tray) {
    cost = Cost.of_rush(ready_at, deadline, @request.policy.margin_seconds, @promised_by[tray])
  }

  if @has_lapsed[tray] and ready_at > deadline { cost.newly_late = @request.trays.size }
  cost
}

// Puts the rush trays first, and then goes by deadline.
pub fn Job.sort_by_urgency(self, edit trays: [Size]) {
  trays.sort_by(at => {
    tray = @request.trays[at]
    (not tray.goes_first(), tray.deadline, tray.id)
  })
}
