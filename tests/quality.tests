// Whether the plans are good, where the other tests ask whether they're allowed.

import random
import ../planner/request { Cycle, Machine, Millimeters, Request, Tray }
import ../planner/samples { hour, machine, peroxide, space, steam, tray }
import ../sterilizer { plan }
import ./helpers/inspector { late_if_allowed }
import ./helpers/model { PlainRun, can_pack, test_time, ways_to_add }
import ./helpers/random_departments { expect_some, quarter_hour, random_request }
import ./helpers/reading { latest_allowed }
import ./helpers/small_department {
  at, cycle_a, for_b, for_either, packed, planned, three_wide, timetable,
}

fn load_count(trays: [Tray], only: Machine = machine(1)) -> Int {
  plan(Request { now: 0, trays, machines: [only] }).queues[0].loads.size
}

test "trays are rearranged on the shelves to save a load" {
  widths: List<Millimeters> = [250, 250, 350, 350]
  expect load_count(List.filled_by(4, id => Tray { ..tray(id), space: space(widths[id]) })) == 1
}

test "trays share a slower cycle, rather than each taking its own fastest" {
  three_cycles = machine(1, [steam, peroxide, Cycle { ..peroxide, id: 3 }])
  trays = [tray(1, cycles: [steam.id, peroxide.id]), tray(2, cycles: [steam.id, 3])]
  expect load_count(trays, three_cycles) == 1
}

test "a tray queues for a busy machine to save a load, but only if it keeps its margin" {
  machines = [
    Machine { ..three_wide(1), cycles: [cycle_a] },
    Machine { ..three_wide(2), free_at: at(11_00) },
  ]

  (due, loads) =
    each((12_40, " | [1, 2] 11:00-12:30"), (12_39, "[1] 10:00-11:30 | [2] 11:00-12:30"))

  trays = [for_either(packed(1, due: due)), for_b(packed(2))]
  expect timetable(planned(trays, machines: machines)) == loads
}

test "trays for the top and the bottom share a machine's only shelf" {
  trays = [Tray { ..packed(1), level: :top_shelf }, Tray { ..packed(2), level: :bottom_shelf }]
  expect timetable(planned(trays)) == "[1, 2] 10:00-11:30"
}

test "a tray that could go anywhere makes way for one that can't" {
  trays = [tray(1, hour, [2, 3]), tray(2, hour, [4])]
  cycles = [Cycle { ..peroxide, id: 3 }, Cycle { ..peroxide, id: 4 }]
  machines = [machine(1, cycles), machine(2, [peroxide])]
  expect plan(Request { now: 0, trays, machines }).late.is_empty()
}

// The search isn't exact, so this is a fixed sample and not a law.
test "small departments have as few late trays as any plan could" {
  set_time_limit(120s)
  var rng = random.new(each(0..150))
  request = random_request(edit rng, 6, 2)
  free_at = max(request.now, request.machines[0].free_at)
  fewest = request.trays.size - most_on_time(request, request.trays, 0, free_at)
  expect plan(request).late.size == fewest
}

test "with expected trays, small departments have as few late as the rules allow" {
  set_time_limit(120s)
  var rng = random.new(each(0..300)), request = random_request(edit rng, 5, 2)
  expect_some(edit rng, edit request)
  packed = Request { ..request, trays: request.trays.filter(one => not one.is_expected) }
  made = plan(request)
  placed = made.queues.flat_map(
    queue => queue.loads.flat_map(load => load.placements.map(place => place.tray_index))
  )

  fewest = fewest_late(request, latest_allowed(packed, plan(packed)), [[], []], placed)
  expect made.late.count(entry => entry.outlook is :ready_at(_)) == fewest
}

// Tries every place in the queues for each of the trays that are left. Returns none if no way keeps
// the limits on holds and on packed trays.
fn fewest_late(
  request: Request,
  limits: Map<Int, Int>,
  queues: [List<PlainRun>],
  left: [Size],
) -> Int? {
  next =
    left.first() else return late_if_allowed(request, queues, limits).map(late => Int(late.size))

  ways = ways_to_add(request, queues, next)
  ways.filter_map(way => fewest_late(request, limits, way, left[1..])).min()
}

// These are too large to search exhaustively, so the limits come from a run, which gave 166 late
// trays in 307 loads. With a twentieth of the rounds it gave 170 in 318.
test "busy departments are planned about as well as they have been" {
  set_time_limit(120s)
  var late = 0, loads = 0
  for seed in 0..40 {
    var rng = random.new(seed)
    planned = plan(random_request(edit rng, 20, 2))
    unplanned = planned.late.count(entry => entry.outlook is :unplanned(_))
    late += planned.late.size - unplanned
    loads += planned.queues.sum(queue => queue.loads.size)
  }

  expect late <= 168 and loads <= 312
}

// Tries every next load for machine `at`, and also moving on to the next machine. A late tray can
// always run after all the others, so only loads that are on time matter.
fn most_on_time(request: Request, trays: [Tray], at: Int, free_at: Int) -> Int {
  var most = 0
  if request.machines.get(at + 1) is some(next) {
    most = most_on_time(request, trays, at + 1, max(request.now, next.free_at))
  }

  current = request.machines[at]
  for cycle in current.cycles {
    var start = free_at
    while current.downtime.any(
      down => start < down.until and down.from < start + cycle.run_seconds
    ) {
      start += quarter_hour
    }

    end = start + cycle.run_seconds
    for subset in 1..1 << trays.size {
      var chosen = List<Tray>(), rest = List<Tray>()
      for bit, one in trays {
        if ((subset >> bit) & 1) == 1 { chosen.push(one) } else { rest.push(one) }
      }

      ready_at = end + cycle.cooling_seconds + (test_time(cycle, chosen) else 0)
      if chosen.all(one => ready_at <= one.deadline) and can_pack(current, cycle, chosen, []) {
        most = max(most, chosen.size + most_on_time(request, rest, at, end))
      }
    }
  }

  most
}
