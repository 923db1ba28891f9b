// Packed trays come first. They're planned alone, and adding the expected trays may then cost them
// only time that they have to spare. A rush tray has none.

import ./job { Job, ready_by_id }
import ./plans { LateTray, Outlook, Plan }
import ./request { Request, Tray }
import ./rules
import ./schedule { Schedule }

// Whether a finished plan has each packed tray ready with the margin to spare, or no later than the
// plan of the packed trays alone does.
pub fn keeps_packed_times(request: Request, planned: Plan, packed_plan: Plan) -> Bool {
  claim if result {
    rules.put_packed_first(request, planned.queues, packed_plan.queues)
  }

  ready = ready_by_id(packed_plan)
  planned.queues.all(queue => queue.loads.all(load => load.placements.all(place => {
    tray = request.trays[place.tray_index]
    tray.is_expected
      or load.ready_at + request.policy.margin_seconds <= tray.deadline
      or (ready.get(tray.id) is some(time) and load.ready_at <= time)
  })))
}

// What a plan's late list says of the packed trays.
pub fn packed_lateness(request: Request, planned: Plan) -> List<(Int, Outlook)> {
  claim identical(result, rules.packed_lateness(request, planned.late))

  planned.late
    .filter(entry => request.trays.get(entry.tray_index) is some(tray) and not tray.is_expected)
    .map(entry => (entry.tray_id, entry.outlook))
}

// When a plan has each rush tray ready.
pub fn rush_times(trays: [Tray], planned: Plan) -> List<Int?> {
  claim identical(result, rules.rush_times(trays, planned.queues))

  loads = planned.queues.flat_map(queue => queue.loads)
  trays.filter(tray => tray.goes_first()).map(tray => {
    loads.first_where(load => load.placements.any(place => place.tray_id == tray.id))?.ready_at
  })
}

pub proof fn was_late_alone(
  request: Request,
  late: [LateTray],
  packed: Request,
  alone: [LateTray],
) {
  require identical(rules.packed_lateness(request, late), rules.packed_lateness(packed, alone))
  claim every entry in late {
    if request.trays.get(entry.tray_index) is some(tray) and not tray.is_expected {
      any other in alone { other.tray_id == entry.tray_id }
    }
  }

  prove every entry in late {
    if request.trays.get(entry.tray_index) is some(tray) and not tray.is_expected {
      any pair in rules.packed_lateness(request, late) { pair.0 == entry.tray_id }
    }
  }
}

// Whether the rush trays and the late packed trays would be ready no sooner than they were, with
// the expected trays taken out of the schedule, and the late ones still wouldn't be sooner in a
// load of their own after a machine's others.
//
// The search may come across something better for one of them, but only by luck. To take it would
// let the next announcement make that tray later again.
pub fn leaves_fixed_trays_alone(job: Job, schedule: Schedule) -> Bool {
  packed = packed_part(job, schedule)
  for tray, ready_at in packed.ready_times(job) {
    time = job.stakes[tray].cutoff else continue
    is_fixed = time > job.request.trays[tray].deadline or job.is_rush(tray)
    if is_fixed and ready_at < time { return false }
  }

  packed.left_behind(job).is_empty()
}

fn packed_part(job: Job, schedule: Schedule) -> Schedule {
  var packed = Schedule(job)
  for at, machine in job.request.machines {
    for run in schedule.queues[at] {
      expected = run.batch.placements.filter(place => place.is_expected)
      batch = run.batch.without(machine, job.request.trays, expected.map(place => place.tray_index))
      if not batch.placements.is_empty() { packed.append(job, at, batch) }
    }
  }

  packed
}
