import ./request { Machine, Request }
import ./routes { Route }
import ./samples { hour, machine, minute, tray }

test "a late tray is moved to an idle machine" {
  machines = [Machine { ..machine(1), free_at: hour }, machine(2)]
  request = Request { now: 0, trays: [tray(1, 90 * minute)], machines }
  job = Job(request)

  var schedule = Schedule(job)
  schedule.insert(job, 0, [Route { machine: 0, cycle: 0 }])
  expect schedule.late_trays(job) == [0]

  rescue_late_trays(job, edit schedule)
  expect schedule.late_trays(job).is_empty()
}
