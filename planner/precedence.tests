import ./packing { Batch }
import ./request { Machine, Request, Tray }
import ./samples { hour, machine, minute, peroxide, tray }
import ./timetable { queue_for }
import ./plans { Plan }

// Gives each tray a load of its own. `queues` has the indexes of each machine's trays, in order.
fn one_by_one(job: Job, queues: [List<Size>]) -> Schedule {
  var schedule = Schedule(job)
  for on, trays in queues {
    for index in trays {
      var batch = Batch(job.request.machines[on], 0)
      expect batch.add(job.request.machines[on], job.request.trays, index, 0)
      schedule.append(job, on, batch)
    }
  }

  schedule
}

// Tray 0 is due at 1:30. In the plan of the packed trays it's late, behind tray 1.
fn is_left_alone(queues: [List<Size>]) -> Bool {
  packed = Request {
    now: 0,
    trays: [tray(0, 90 * minute), tray(1), tray(2)],
    machines: [machine(1), machine(2)],
  }

  first = one_by_one(Job(packed), [[1, 0], [2]])
  packed_plan = Plan {
    queues: List.filled_by(2, at => queue_for(packed, packed.machines[at], first.queues[at])),
  }

  request = Request {
    ..packed,
    trays: packed.trays + [Tray { ..tray(3), waiting_since: 1, is_expected: true }],
  }

  job = Job.around(request, packed_plan)
  leaves_fixed_trays_alone(job, one_by_one(job, queues))
}

test "other trays may move around a late packed tray" {
  expect is_left_alone([[1, 0], [2, 3]])
  expect is_left_alone([[2, 0], [3, 1]])
}

test "a late packed tray isn't moved up, even if an expected tray takes up the gain" {
  expect not is_left_alone([[0, 1], [2, 3]])
  expect not is_left_alone([[3, 0], [2, 1]])
}

test "a machine isn't left free for a late packed tray that doesn't get it" {
  expect not is_left_alone([[1, 0, 2], [3]])
}
