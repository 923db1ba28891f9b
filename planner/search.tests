import random
import ../sterilizer { plan }
import ../tests/departments { follow, quarter_hour, random_request, reorder }
import ./plans { Placement }
import ./request { Machine, Request }
import ./routes { Route }
import ./samples { hour, machine, minute, tray }

test "a late tray is moved to an idle machine" {
  machines = [Machine { ..machine(1), free_at: hour }, machine(2)]
  request = Request { now: 0, trays: [tray(1, 90 * minute)], machines }
  job = Job(request)

  var schedule = Schedule(job)
  schedule.insert(job, 0, [Route { machine: 0, cycle: 0 }])
  expect schedule.late_trays(job) == [0]

  rescue_late_trays(job, edit schedule)
  expect schedule.late_trays(job).is_empty()
}

// The rounds often mend a bad start, so a slip here seldom shows in a plan.
test "the search starts from the last plan's loads, in their order and on their shelves" (
  seed: u32,
) {
  var rng = random.new(seed), request = random_request(edit rng, 12, 3)
  previous = plan(request)
  follow(previous, edit request, until: request.now + quarter_hour * rng.below(6))
  reorder(edit rng, edit request)

  schedule = first_schedule(Job(request, previous), previous)
  expect schedule.cost().broken_promises == 0
  for queue in previous.queues {
    at = request.machines.find_where(one => one.id == queue.machine_id) else panic("it's listed")
    batches = schedule.queues[at].map(run => run.batch)
    loads = queue.loads.filter(load => load.starts_at >= request.now)
    expect batches.map(batch => request.machines[at].cycles[batch.cycle].id)
      == loads.map(load => load.cycle_id)

    expect batches.map(batch => layout(batch.placements))
      == loads.map(load => layout(load.placements))
  }
}

fn layout(placements: [Placement]) -> List<(Int, Int, Int)> {
  placements.map(place => (place.tray_id, Int(place.shelf), place.offset_mm))
}
