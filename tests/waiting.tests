import ../planner/plans { StartReason }
import ../planner/request { Downtime, Grams, Machine, Policy, Request, Shelf, Tray }
import ../planner/samples { hour, machine, minute, peroxide, shelf, space, tray }
import ../sterilizer { plan }

const patient = Policy { max_wait_seconds: 4 * hour, margin_seconds: 10 * minute, full_percent: 75 }

fn starts(trays: [Tray], now: Int = 0, downtime: [Downtime] = []) -> List<(Int, StartReason)> {
  machines = [Machine { ..machine(1), downtime }]
  planned = plan(Request { now, trays, machines, policy: patient })
  planned.queues[0].loads.map(load => (load.starts_at, load.start_reason))
}

test "a partly full load waits until its most urgent tray has only the margin left" {
  expect starts([tray(1), tray(2, 3 * hour)]) == [(80 * minute, :deadline)]
}

test "one tray's test shortens the wait for the whole load" {
  implant = Tray { ..tray(1), needs_test: true }
  expect starts([implant, tray(2, 3 * hour)]) == [(50 * minute, :deadline)]
}

test "a load with a tray that's tight or already late starts at once" {
  expect starts([tray(1), tray(2, each(0, 89 * minute, 100 * minute))]) == [(0, :deadline)]
}

test "the wait limit counts from the oldest tray, so asking again doesn't extend it" {
  trays = [Tray { ..tray(1), waiting_since: hour }, tray(2)]
  expect starts(trays, now: each(hour, 3 * hour, 4 * hour)) == [(4 * hour, :wait_limit)]
  expect starts(trays, now: 5 * hour) == [(5 * hour, :wait_limit)]
}

test "a load that's full by width or by weight doesn't wait" {
  expect starts([tray(1), tray(2), tray(3)]) == [(0, :load_is_full)]

  heavy = Tray { ..tray(1), grams: 20_000 }
  expect starts([heavy, Tray { ..tray(2), grams: 2_500 }]) == [(0, :load_is_full)]
  expect starts([heavy, Tray { ..tray(2), grams: 2_499 }]) == [(4 * hour, :wait_limit)]
}

test "a load is full by what its shelves can bear, if that's less than the cycle allows" {
  flimsy = Machine { ..machine(1), shelves: List.filled(2, Shelf { ..shelf, max_grams: 4_000 }) }
  (grams, start) = each(
    (Grams(3_000), (0, StartReason.load_is_full)),
    (Grams(2_999), (4 * hour, StartReason.wait_limit)),
  )
  trays = [Tray { ..tray(1), grams: 3_000 }, Tray { ..tray(2), grams }]
  loads = plan(Request { now: 0, trays, machines: [flimsy], policy: patient }).queues[0].loads
  expect loads.map(load => (load.starts_at, load.start_reason)) == [start]
}

test "a load that's a millimeter short of full waits" {
  expect starts([tray(1), tray(2), Tray { ..tray(3), space: space(299) }])
    == [(4 * hour, :wait_limit)]
}

test "a load doesn't wait while another is queued behind it" {
  expect starts([tray(1, cycles: [peroxide.id]), tray(2)])
    == [(0, :another_load_follows), (4 * hour, :wait_limit)]
}

test "a load stops waiting in time to finish before the next downtime" {
  downtime = [Downtime { from: 0, until: hour }, Downtime { from: 3 * hour, until: 4 * hour }]
  expect starts([tray(1)], downtime: downtime) == [(110 * minute, :downtime)]
}
