// Groups instrument trays into sterilizer loads, for a tracking program in C.

import ./planner/changes { without_changed_trays }
import ./planner/course
import ./planner/holding { are_holds_allowed, no_rush_waits }
import ./planner/job { Job }
import ./planner/lateness { late_trays, leaves_none_behind }
import ./planner/plans { Plan, Queue }
import ./planner/precedence { keeps_packed_times, packed_lateness, rush_times, was_late_alone }
import ./planner/promises { is_kept_by, none_is_listed_late }
import ./planner/request { Problem, Request, Tray }
import ./planner/rules
import ./planner/schedule { Schedule, loads_keep_promises }
import ./planner/search {
  Rivals, best_schedule, catch_up, full_schedule, packed_schedule, with_binding_promises,
}
import ./planner/timetable { queue_for }

// Plans a load for every tray that some machine can take, unless it's overdue. It keeps nothing and
// doesn't read the clock, so the same arguments always get the same plan. Rush trays come before
// the other packed ones, and those before expected ones, for which a machine may be held.
//
// Pass the last plan as `previous`, or an empty one the first time. Packed trays that were on time
// in it then come first, so that a load that has been waiting doesn't lose its machine to a
// newcomer, or to a tray that has become more urgent. Those that it can still have on time even
// come before rush trays. Trays that haven't changed keep their places, unless a rule or a better
// plan moves them.
export fn plan(request: Request, previous: Plan = Plan {}) -> Plan fails Problem uses nothing {
  claim terminates
  claim succeeds == rules.is_well_formed(request)
  claim if fails Problem(problem) { rules.is_at_fault(request, problem) }
  claim if succeeds { rules.are_kept_by(request, result) }

  // Rule 4. While the previous plan can be followed, the trays that it promised stay on time.
  spec packed = request.without_expected()
  spec standing = course.unchanged_part(packed, previous)
  claim if succeeds and course.is_on_course(packed, standing) {
    every entry in result.late {
      request.trays[entry.tray_index].is_expected or not course.is_on_time(standing, entry.tray_id)
    }
  }

  // Rule 8. This is what the same call gives with the expected trays left out.
  spec unannounced = plan_packed(packed, previous)
  claim if succeeds and not request.trays.any(tray => tray.is_expected) {
    identical(result, unannounced)
  }

  claim if succeeds and request.trays.any(tray => tray.is_expected) {
    rules.put_packed_first(request, result.queues, unannounced.queues)
  }

  claim if succeeds {
    identical(
      rules.packed_lateness(request, result.late),
      rules.packed_lateness(packed, unannounced.late),
    )
  }

  claim if succeeds {
    identical(
      rules.rush_times(packed.trays, result.queues),
      rules.rush_times(packed.trays, unannounced.queues),
    )
  }

  request.validate()
  prove if not request.trays.any(tray => tray.is_expected) { identical(packed, request) }
  if not request.trays.any(tray => tray.is_expected) { return plan_packed(request, previous) }

  packed_request = request.without_expected()
  prove rules.is_well_formed(packed_request)
  packed_plan = plan_packed(packed_request, previous)
  planned = add_expected(request, previous, packed_plan)
  if not keeps_packed_times(request, planned, packed_plan)
      or packed_lateness(request, planned) != packed_lateness(packed_request, packed_plan)
      or rush_times(packed_request.trays, planned)
        != rush_times(packed_request.trays, packed_plan) {
    panic("a packed tray has given way to an expected one")
  }

  proof was_late_alone(request, planned.late, packed_request, packed_plan.late)
  planned
}

// Rule 8. Calls that differ only in their expected trays have the same packed trays late, and by as
// much.
pub proof fn announcing_is_harmless(before: Request, after: Request, previous: Plan) {
  require identical(before.without_expected(), after.without_expected())
  claim if plan(before, previous) returns first and plan(after, previous) returns second {
    identical(rules.packed_lateness(before, first.late), rules.packed_lateness(after, second.late))
  }
}

// Such calls also have each rush tray ready at the same time.
pub proof fn announcing_delays_no_rush(before: Request, after: Request, previous: Plan) {
  require identical(before.without_expected(), after.without_expected())

  spec packed = before.without_expected().trays
  claim if plan(before, previous) returns first and plan(after, previous) returns second {
    identical(rules.rush_times(packed, first.queues), rules.rush_times(packed, second.queues))
  }
}

// Plans a request that has no expected trays.
fn plan_packed(request: Request, previous: Plan) -> Plan {
  plan_against(request, previous, rivals_for(request, previous))
}

// The search can miss in one call what it finds in another. So where a rule says that rush trays
// are no worse off than in some other call, this makes that call too.
fn rivals_for(request: Request, previous: Plan) -> Rivals {
  rush_only = Request { ..request, trays: request.trays.filter(tray => tray.goes_first()) }
  if rush_only.trays.is_empty() { return Rivals {} }

  var simpler: Plan? = none
  if rush_only != request { simpler = plan_afresh(rush_only, simpler) }
  if previous != Plan {} { simpler = plan_afresh(request, simpler) }
  Rivals { unmarked: plan_unmarked(request, previous), simpler }
}

fn plan_afresh(request: Request, take simpler: Plan?) -> Plan {
  plan_against(request, Plan {}, Rivals { unmarked: plan_unmarked(request, Plan {}), simpler })
}

fn plan_unmarked(request: Request, previous: Plan) -> Plan {
  trays = request.trays.map(tray => Tray { ..tray, is_rush: false })
  plan_against(Request { ..request, trays }, previous, Rivals {})
}

fn plan_against(request: Request, previous: Plan, rivals: Rivals) -> Plan {
  spec standing = course.unchanged_part(request, previous)
  spec is_valid = rules.is_well_formed(request) and not request.trays.any(tray => tray.is_expected)
  claim if rules.is_well_formed(request) { rules.are_kept_by(request, result) }
  claim if is_valid and course.is_on_course(request, standing) {
    every entry in result.late { not course.is_on_time(standing, entry.tray_id) }
  }

  unchanged = without_changed_trays(request, previous)
  job = with_binding_promises(Job(request, previous, unchanged), unchanged)
  prove if is_valid and course.is_on_course(request, unchanged) { not job.has_lapsed.has(true) }

  var schedule = packed_schedule(job, previous, unchanged)
  if rivals.simpler is some(simpler) { catch_up(job, edit schedule, simpler) }
  if rivals.unmarked is some(unmarked) { catch_up(job, edit schedule, unmarked) }

  // So far, the promises that still bind have held off the stranded trays too. Those may have the
  // places that they get with no tray marked, and the rush trays then have to leave them on time.
  if rivals.unmarked is some(unmarked) and job.has_lapsed.has(true) {
    traded = with_binding_promises(Job(request, previous, unchanged), unmarked)
    trial = best_schedule(traded, unmarked)
    if trial.cost() < schedule.cost() { return written_out(traded, trial) }
  }

  planned = written_out(job, schedule)
  prove if is_valid and course.is_on_course(request, unchanged) {
    every entry in planned.late { not course.is_on_time(unchanged, entry.tray_id) }
  } by {
    none_is_listed_late(job, unchanged, planned.queues, planned.late)
  }

  planned
}

// `packed_plan` is the plan for the same request without its expected trays.
fn add_expected(request: Request, previous: Plan, packed_plan: Plan) -> Plan {
  job = Job.around(request, packed_plan)
  written_out(job, full_schedule(job, previous, packed_plan))
}

// Turns a schedule into what the caller sees.
fn written_out(job: Job, schedule: Schedule) -> Plan {
  proved require schedule.is_sound(job)
  claim if rules.is_well_formed(job.request) { rules.are_kept_by(job.request, result) }
  claim if schedule.keeps_promises() {
    every queue in result.queues { is_kept_by(job, queue) }
  }

  var queues = List<Queue>()
  for at, machine in job.request.machines {
    invariant if schedule.keeps_promises() {
      every done in queues { is_kept_by(job, done) }
    }

    queue = queue_for(job.request, machine, schedule.queues[at])
    if not are_holds_allowed(job.request, machine, queue.loads) {
      panic("a load is held for too long")
    }

    proof no_rush_waits(job.request, machine, queue.loads)
    proof loads_keep_promises(job, schedule, at, queue.loads)
    queues.push(queue)
  }

  late = late_trays(job.request, queues)
  if not leaves_none_behind(job.request, queues, late) { panic("a late tray could be sooner") }
  Plan { queues, late }
}
