import ./request { Machine }
import ./samples { hour, machine, minute, tray }

test "a late tray is moved to an idle machine" {
  machines = [Machine { ..machine(1), free_at: hour }, machine(2)]
  request = Request { now: 0, trays: [tray(1, 90 * minute)], machines }
  search = Search { request, routes: [routes_for(machines, request.trays[0])] }

  var schedule = Schedule(request)
  schedule.insert(request, 0, [Route { machine: 0, cycle: 0 }])
  expect schedule.late_trays(request) == [0]

  search.rescue_late_trays(edit schedule)
  expect schedule.late_trays(request).is_empty()
}
