// Groups instrument trays into sterilizer loads, for a tracking program in C.

import ./planner/job { Job }
import ./planner/lateness { late_trays }
import ./planner/plans { Plan, Queue }
import ./planner/request { Problem, Request }
import ./planner/search { best_schedule }
import ./planner/timetable { queue_for }

// Plans a load for every tray that some machine can take. It keeps nothing and doesn't read the
// clock, so the same request always gets the same plan.
export fn plan(request: Request) -> Plan fails Problem {
  request.validate()
  schedule = best_schedule(Job(request))

  var queues = List<Queue>()
  for at, machine in request.machines {
    queues.push(queue_for(request, machine, schedule.queues[at]))
  }

  late = late_trays(request, queues)
  Plan { queues, late }
}
