import random
import ../planner/request { Request }
import ../sterilizer { plan }
import ./departments { random_request }
import ./inspector { inspect }

test "a random department's plan keeps every rule" (seed: u32) {
  var rng = random.new(seed)
  request = random_request(edit rng, rng.below(25), rng.between(1, 3))
  inspect(request, plan(request))
}

// These have extreme numbers, repeated ids, and machines with no shelves or cycles.
test "any request at all is refused or keeps every rule" (request: Request) {
  planned = plan(request) catch _ { return }
  inspect(request, planned)
}
