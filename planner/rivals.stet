// Plans packed trays of which some are rush. The search can miss in one call what it finds in
// another, and rule 12 says that rush trays are no worse off than in three simpler calls. So this
// makes those calls too. Their plans are the rivals.
//
// It plans up to three requests in turn, and each plan is a rival of the next:
// 1. The rush trays alone, with no previous plan. This is skipped if there are no other trays.
// 2. All the trays, with no previous plan.
// 3. All the trays, with the previous plan. This is skipped if there's none.
//
// Each is planned once with no tray marked, for another rival, and once with the marks, which makes
// up to six searches. A rival that's ahead costs one more, and so do stranded trays
// (stranded.stet).

part of stages

fn plan_with_rush(request: Request, previous: Plan) -> Plan {
  afresh = plan_afresh(request)
  if previous == Plan {} { afresh } else { plan_against(request, previous, rival: afresh) }
}

// Plans the request with no previous plan.
fn plan_afresh(request: Request) -> Plan {
  rush_only = Request { ..request, trays: request.trays.filter(tray => tray.goes_first()) }
  if rush_only == request { return plan_against(request, Plan {}) }

  plan_against(request, Plan {}, rival: plan_against(rush_only, Plan {}))
}

// Leaves the rush trays no worse off than in the rival, or than with no tray marked.
fn plan_against(request: Request, previous: Plan, rival: read Plan? = none) -> Plan {
  claim if rules.is_well_formed(request) { rules.are_kept_by(request, result) }
  claim keeps_promises_on_course(request, previous, result)

  unmarked = plan_without_rush(without_marks(request), previous)
  unchanged = without_changed_trays(request, previous)
  var job = Job(request, previous, unchanged)
  spec is_on_course = is_followed(job, unchanged)
  job = with_binding_promises(job, unchanged)
  prove if is_on_course { not job.has_stranded() }

  var schedule = packed_schedule(job, previous, unchanged)
  if rival is some(theirs) { catch_up(job, edit schedule, theirs) }
  catch_up(job, edit schedule, unmarked)
  trade_for_stranded(edit job, edit schedule, previous, unchanged, unmarked)

  planned = written_out(job, schedule)
  prove keeps_promises_on_course(request, previous, planned) by {
    if is_on_course {
      none_is_listed_late(job, unchanged, planned.queues, planned.late)
    }
  }

  planned
}

fn without_marks(request: Request) -> Request {
  Request { ..request, trays: request.trays.map(tray => Tray { ..tray, is_rush: false }) }
}

// Starts again from a rival, if that keeps the promises and is better for rush trays.
fn catch_up(job: Job, edit schedule: Schedule, rival: Plan) {
  proved require schedule.is_sound(job)
  claim schedule.is_sound(job)
  claim if (old schedule).meets_cutoffs() { schedule.meets_cutoffs() }

  theirs = carried_schedule(job, rival)
  if theirs.cost().rush_rank() >= schedule.cost().rush_rank() { return }

  trial = best_schedule(job, rival)
  if trial.cost() < schedule.cost() { schedule = trial }
}
