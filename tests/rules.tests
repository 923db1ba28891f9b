import random
import ../planner/plans { Plan }
import ../planner/request { Request }
import ../sterilizer { plan }
import ./helpers/inspector { inspect }
import ./helpers/random_departments { expect_some, random_request, rush_some }

test "a random department's plan keeps every rule" (seed: u32) {
  var rng = random.new(seed)
  request = random_request(edit rng, rng.below(25), rng.between(1, 3))
  inspect(request, plan(request))
}

test "so does one with expected trays" (seed: u32) {
  var rng = random.new(seed), request = random_request(edit rng, rng.below(20), rng.between(1, 3))
  expect_some(edit rng, edit request)
  inspect(request, plan(request))
}

test "so does one with rush trays" (seed: u32) {
  var rng = random.new(seed), request = random_request(edit rng, rng.below(20), rng.between(1, 3))
  if each(false, true) { expect_some(edit rng, edit request) }
  rush_some(edit rng, edit request)
  inspect(request, plan(request))
}

// These have extreme numbers, repeated ids, and machines with no shelves or cycles.
test "any request at all is refused or keeps every rule" (request: Request) {
  planned = plan(request) catch _ { return }
  inspect(request, planned)
}

test "any previous plan at all does no harm" (seed: u32, drawn: Plan) {
  var rng = random.new(seed), request = random_request(edit rng, 8, 2), previous = drawn

  // Drawn ids would seldom match the request's, and the plan would just be ignored.
  for edit queue in previous.queues {
    machine = request.machines[rng.below(2)]
    queue.machine_id = machine.id
    for edit load in queue.loads {
      load.cycle_id = machine.cycles[rng.below(machine.cycles.size)].id
      for edit place in load.placements {
        place.tray_id = request.trays[rng.below(8)].id
        if rng.chance(0.8) { place.shelf = rng.below(machine.shelves.size) }
      }
    }
  }

  for edit entry in previous.late { entry.tray_id = request.trays[rng.below(8)].id }
  inspect(request, plan(request, previous))
}
