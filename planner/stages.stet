// A call has two stages. The first plans the packed trays as if none were expected. That takes one
// search, unless some are rush (rivals.stet). The second only runs if some trays are expected, and
// adds them in one more search. Keeping the two apart is what makes rule 8 hold.

part rivals

import ./changes { without_changed_trays }
import ./course
import ./holding { are_holds_allowed, no_rush_waits }
import ./job { Job }
import ./lateness { late_trays, leaves_none_behind }
import ./plans { Plan, Queue }
import ./promises { are_in_time, is_followed, none_is_listed_late }
import ./request { Request, Tray }
import ./rules
import ./schedule { Schedule, loads_are_in_time }
import ./search {
  best_schedule, carried_schedule, full_schedule, packed_schedule, trade_for_stranded,
  with_binding_promises,
}
import ./timetable { queue_for }

// Plans a request that has no expected trays.
pub fn plan_packed(request: Request, previous: Plan) -> Plan {
  if request.trays.any(tray => tray.goes_first()) {
    plan_with_rush(request, previous)
  } else {
    plan_without_rush(request, previous)
  }
}

fn plan_without_rush(request: Request, previous: Plan) -> Plan {
  claim if rules.is_well_formed(request) { rules.are_kept_by(request, result) }
  claim keeps_promises_on_course(request, previous, result)

  unchanged = without_changed_trays(request, previous)
  job = Job(request, previous, unchanged)
  planned = written_out(job, packed_schedule(job, previous, unchanged))
  prove keeps_promises_on_course(request, previous, planned) by {
    if is_followed(job, unchanged) {
      none_is_listed_late(job, unchanged, planned.queues, planned.late)
    }
  }

  planned
}

// Rule 4, for a valid request that has only packed trays.
spec fn keeps_promises_on_course(request: Request, previous: Plan, planned: Plan) -> Bool {
  standing = course.unchanged_part(request, previous)
  is_valid = rules.is_well_formed(request) and not request.trays.any(tray => tray.is_expected)
  if is_valid and course.is_on_course(request, standing) {
    every entry in planned.late { not course.is_on_time(standing, entry.tray_id) }
  }
}

// `packed_plan` is the plan for the same request without its expected trays.
pub fn add_expected(request: Request, previous: Plan, packed_plan: Plan) -> Plan {
  job = Job.around(request, packed_plan)
  written_out(job, full_schedule(job, previous, packed_plan))
}

// Turns a schedule into what the caller sees.
fn written_out(job: Job, schedule: Schedule) -> Plan {
  proved require schedule.is_sound(job)
  claim if rules.is_well_formed(job.request) { rules.are_kept_by(job.request, result) }
  claim if schedule.meets_cutoffs() {
    every queue in result.queues { are_in_time(job, queue.loads) }
  }

  var queues = List<Queue>()
  for at, machine in job.request.machines {
    queue = queue_for(job.request, machine, schedule.queues[at])
    if not are_holds_allowed(job.request, machine, queue.loads) {
      panic("a load is held for too long")
    }

    proof no_rush_waits(job.request, machine, queue.loads)
    proof loads_are_in_time(job, schedule, at, queue.loads)
    queues.push(queue)
  }

  late = late_trays(job.request, queues)
  if not leaves_none_behind(job.request, queues, late) { panic("a late tray could be sooner") }
  Plan { queues, late }
}
