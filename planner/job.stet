// A request, with what the search works out about it once.

import ./carrying { on_time_trays }
import ./cost { Cost, Stakes }
import ./plans { Plan }
import ./promises { promises_match }
import ./request { Request }
import ./routes { Route, routes_for }
import ./rules

pub data Job {
  request: read Request,
  // These all have an item for each tray. One that's overdue has no routes.
  routes: List<List<Route>>,
  // The previous plan had it neither on time nor late, and it isn't a rush tray, so it's placed
  // last.
  is_new: List<Bool>,
  stakes: List<Stakes>,
  // The rush trays that some machine can take.
  rush_trays: List<Size>,
  // Some tray is expected, so a run may be held.
  has_expected: Bool,
  // The rounds refuse what `only_trades_time` describes. They do after a plan with expected trays.
  refuses_time_trades: Bool,
}

// The job of planning the packed trays. `unchanged` is the previous plan without the trays that
// have changed. By rule 4, each tray that it has on time has a promise, so its cutoff is its
// deadline.
pub fn Job.new(request: Request, previous: Plan = Plan {}, unchanged: Plan = Plan {}) -> Job {
  from request
  claim identical(result.request, request) and promises_match(result, unchanged)
  claim result.routes.size == request.trays.size
  claim result.has_expected == request.trays.any(tray => tray.is_expected)

  routes = request.trays.map(tray => if tray.is_overdue(request.now) {
    []
  } else {
    routes_for(request.machines, tray)
  })

  was_on_time = on_time_trays(request, previous)
  late = Set.of(previous.late.map(entry => entry.tray_id))
  is_new = List.filled_by(
    request.trays.size,
    at => not was_on_time[at]
      and not late.has(request.trays[at].id)
      and not request.trays[at].goes_first(),
  )
  is_promised = on_time_trays(request, unchanged)
  stakes = List.filled_by(request.trays.size, at => {
    tray = request.trays[at]
    Stakes {
      deadline: tray.deadline,
      safe_until: tray.deadline - request.policy.margin_seconds,
      cutoff: if is_promised[at] { Int(tray.deadline) } else { none },
      is_rush: tray.goes_first(),
      was_on_time: was_on_time[at],
    }
  })

  var rush_trays = List<Size>()
  for at, tray in request.trays {
    if tray.goes_first() and not routes[at].is_empty() { rush_trays.push(at) }
  }

  Job {
    request,
    routes,
    is_new,
    stakes,
    rush_trays,
    has_expected: request.trays.any(tray => tray.is_expected),
    refuses_time_trades: lists_expected_trays(previous),
  }
}

// The job of adding the expected trays to a plan of the packed ones. Each of those may be later
// than in that plan only if it keeps its margin and isn't rush, which sets its cutoff (rule 8).
pub fn Job.around(request: Request, packed_plan: Plan) -> Job {
  claim identical(result.request, request)

  ready = ready_by_id(packed_plan)
  was_on_time = on_time_trays(request, packed_plan)
  var job = Job(request)
  for at, edit stakes in job.stakes {
    time = ready.get(request.trays[at].id) else continue
    stakes.was_on_time = was_on_time[at]
    stakes.cutoff = if stakes.is_rush { time } else { max(time, stakes.safe_until) }
  }

  job
}

// Strands each promised tray that those ready times would have late. A time of 0 is for a tray
// that's in no run.
pub fn Job.with_stranded(take self, ready_times: [Int]) -> Job {
  for tray, ready_at in ready_times {
    if @stakes[tray].cutoff is some(time) and (ready_at == 0 or ready_at > time) {
      @stakes[tray].cutoff = none
      @stakes[tray].is_stranded = true
    }
  }

  self
}

pub fn lists_expected_trays(plan: Plan) -> Bool {
  plan.queues.any(queue => queue.loads.any(load => load.placements.any(place => place.is_expected)))
}

pub fn ready_by_id(plan: Plan) -> Map<Int, Int> {
  claim every id: Int {
    if result.get(id) is some(time) { rules.is_ready_no_sooner(plan.queues, id, time) }
  }

  var ready = Map<Int, Int>()
  for queue in plan.queues {
    for load in queue.loads {
      for place in load.placements { ready[place.tray_id] = load.ready_at }
    }
  }

  ready
}

pub fn Job.has_stranded(self) -> Bool { @stakes.any(tray => tray.is_stranded) }

pub fn Job.is_rush(self, tray: Size) -> Bool { @stakes[tray].is_rush }

pub fn Job.tray_cost(self, tray: Size, ready_at: Int) -> Cost {
  var cost = Cost {}
  cost.add_tray(@stakes[tray], ready_at)
  cost
}

// Puts the rush trays first, and then goes by deadline.
pub fn Job.sort_by_urgency(self, edit trays: [Size]) {
  trays.sort_by(at => {
    tray = @request.trays[at]
    (not tray.goes_first(), tray.deadline, tray.id)
  })
}
