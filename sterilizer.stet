// Groups instrument trays into sterilizer loads, for a tracking program in C.

import ./planner/course
import ./planner/plans { Plan }
import ./planner/precedence { keeps_packed_times, packed_lateness, rush_times, was_late_alone }
import ./planner/request { Problem, Request }
import ./planner/rules
import ./planner/stages { add_expected, plan_packed }

// Plans a load for every tray that some machine can take, unless it's overdue. It keeps nothing and
// doesn't read the clock, so the same arguments always get the same plan. Rush trays come before
// the other packed ones, and those before expected ones, for which a machine may be held.
//
// Pass the last plan as `previous`, or an empty one the first time. Packed trays that were on time
// in it then come first, so that a load that has been waiting doesn't lose its machine to a
// newcomer, or to a tray that has become more urgent. Those that it can still have on time even
// come before rush trays. Trays that haven't changed keep their places, unless a rule or a better
// plan moves them.
export fn plan(request: Request, previous: Plan = Plan {}) -> Plan fails Problem uses nothing {
  claim terminates
  claim succeeds == rules.is_well_formed(request)
  claim if fails Problem(problem) { rules.is_at_fault(request, problem) }
  claim if succeeds { rules.are_kept_by(request, result) }

  // Rule 4. While the previous plan can be followed, the trays that it promised stay on time.
  spec packed = request.without_expected()
  spec standing = course.unchanged_part(packed, previous)
  claim if succeeds and course.is_on_course(packed, standing) {
    every entry in result.late {
      request.trays[entry.tray_index].is_expected or not course.is_on_time(standing, entry.tray_id)
    }
  }

  // Rule 8. This is what the same call gives with the expected trays left out.
  spec unannounced = plan_packed(packed, previous)
  claim if succeeds and not request.trays.any(tray => tray.is_expected) {
    identical(result, unannounced)
  }

  claim if succeeds and request.trays.any(tray => tray.is_expected) {
    rules.put_packed_first(request, result.queues, unannounced.queues)
  }

  claim if succeeds {
    identical(
      rules.packed_lateness(request, result.late),
      rules.packed_lateness(packed, unannounced.late),
    )
  }

  claim if succeeds {
    identical(
      rules.rush_times(packed.trays, result.queues),
      rules.rush_times(packed.trays, unannounced.queues),
    )
  }

  request.validate()
  prove if not request.trays.any(tray => tray.is_expected) { identical(packed, request) }
  if not request.trays.any(tray => tray.is_expected) { return plan_packed(request, previous) }

  packed_request = request.without_expected()
  prove rules.is_well_formed(packed_request)
  packed_plan = plan_packed(packed_request, previous)
  planned = add_expected(request, previous, packed_plan)
  if not keeps_packed_times(request, planned, packed_plan)
      or packed_lateness(request, planned) != packed_lateness(packed_request, packed_plan)
      or rush_times(packed_request.trays, planned)
        != rush_times(packed_request.trays, packed_plan) {
    panic("a packed tray has given way to an expected one")
  }

  proof was_late_alone(request, planned.late, packed_request, packed_plan.late)
  planned
}

// Rule 8. Calls that differ only in their expected trays have the same packed trays late, and by as
// much.
pub proof fn announcing_is_harmless(before: Request, after: Request, previous: Plan) {
  require identical(before.without_expected(), after.without_expected())
  claim if plan(before, previous) returns first and plan(after, previous) returns second {
    identical(rules.packed_lateness(before, first.late), rules.packed_lateness(after, second.late))
  }
}

// Such calls also have each rush tray ready at the same time.
pub proof fn announcing_delays_no_rush(before: Request, after: Request, previous: Plan) {
  require identical(before.without_expected(), after.without_expected())

  spec packed = before.without_expected().trays
  claim if plan(before, previous) returns first and plan(after, previous) returns second {
    identical(rules.rush_times(packed, first.queues), rules.rush_times(packed, second.queues))
  }
}
