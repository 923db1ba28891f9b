// Reads facts off a request or a plan. None of this calls the planner's code.

import ../../planner/plans { Plan }
import ../../planner/request { Request, Tray }

pub fn is_rush(tray: Tray) -> Bool { tray.is_rush and not tray.is_expected }

pub fn is_overdue(request: Request, tray: Tray) -> Bool {
  tray.is_expected and tray.waiting_since <= request.now
}

// When each tray that's in a load is ready, by its id.
pub fn ready_times(plan: Plan) -> Map<Int, Int> {
  loads = plan.queues.flat_map(queue => queue.loads)
  Map.of_pairs(loads.flat_map(load => load.placements.map(place => (place.tray_id, load.ready_at))))
}

pub fn late_ids(plan: Plan) -> List<Int> { plan.late.map(entry => entry.tray_id) }

pub fn on_time_ids(plan: Plan) -> Set<Int> {
  Set.of(ready_times(plan).keys().filter(id => not plan.late.any(entry => entry.tray_id == id)))
}

// How late each tray of a plan with no expected trays may be ready, once there are some.
pub fn latest_allowed(request: Request, plan: Plan) -> Map<Int, Int> {
  var limits = ready_times(plan)
  for tray in request.trays.filter(tray => not is_rush(tray)) {
    if edit limits.get(tray.id) is some(limit) {
      limit = max(limit, tray.deadline - request.policy.margin_seconds)
    }
  }

  limits
}

// How many rush trays are late, and the sum of their ready times. Lower is better.
pub type RushRank = (Int, Int)

// `ready` has the time of each tray that's in a load, by its id.
pub fn rush_rank(request: Request, ready: Map<Int, Int>) -> RushRank {
  trays = request.trays.filter(tray => is_rush(tray) and ready.has(tray.id))
  (trays.count(tray => ready[tray.id] > tray.deadline), trays.sum(tray => ready[tray.id]))
}
