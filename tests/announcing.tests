// What expected trays may do to the packed ones, in random departments.

import random
import ../planner/plans { Outlook, Plan }
import ../planner/request { Request }
import ../sterilizer { plan }
import ./helpers/inspector { expect_none_could_be_saved, inspect }
import ./helpers/random_departments { expect_some, random_expected, random_request, rush_some }
import ./helpers/reading { is_rush, latest_allowed, ready_times }

test "packed trays give up only spare time, and expected trays get what that can save" (seed: u32) {
  set_time_limit(120s)
  var rng = random.new(seed), request = random_request(edit rng, rng.below(16), rng.between(1, 3))
  previous = if rng.chance(0.5) { plan(request) } else { Plan {} }
  expect_some(edit rng, edit request)
  if each(false, true) { rush_some(edit rng, edit request) }

  made = plan(request, previous)
  inspect(request, made)
  ready = ready_times(made)
  unannounced = Request { ..request, trays: request.trays.filter(tray => not tray.is_expected) }
  limits = latest_allowed(unannounced, plan(unannounced, previous))
  for id, limit in limits { expect ready[id] <= limit }
  expect_none_could_be_saved(request, made, limits)
}

// These are crowded, so that the search for the packed trays alone often leaves something to gain.
test "announcing trays one by one changes nothing on the late list for a packed tray" {
  set_time_limit(120s)
  var rng = random.new(each(0..30)), request = random_request(edit rng, 24, 2)
  unannounced = packed_lateness(request, plan(request))
  for id in 0..2 {
    request.trays.push(random_expected(edit rng, id, request.now))
    made = plan(request)
    inspect(request, made)
    expect packed_lateness(request, made) == unannounced
  }
}

test "announcing trays one by one changes no rush tray's ready time" {
  set_time_limit(120s)
  var rng = random.new(each(0..40)), request = random_request(edit rng, 20, 2)
  previous = if rng.chance(0.5) { plan(request) } else { Plan {} }
  rush_some(edit rng, edit request)
  unannounced = rush_times(request, plan(request, previous))
  for id in 0..3 {
    request.trays.push(random_expected(edit rng, id, request.now))
    made = plan(request, previous)
    inspect(request, made)
    expect rush_times(request, made) == unannounced
  }
}

fn rush_times(request: Request, made: Plan) -> List<Int?> {
  ready = ready_times(made)
  request.trays.filter(is_rush).map(tray => ready.get(tray.id))
}

fn packed_lateness(request: Request, made: Plan) -> List<(Int, Outlook)> {
  made.late
    .filter(entry => not request.trays[entry.tray_index].is_expected)
    .map(entry => (entry.tray_id, entry.outlook))
}
