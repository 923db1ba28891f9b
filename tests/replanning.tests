// The tracker asks again whenever something changes, and passes its last plan.

import random
import ../planner/plans { Plan }
import ../planner/request { Machine, Policy, Request, Time, Tray }
import ../planner/samples { hour, machine, minute, peroxide, tray }
import ../sterilizer { plan }
import ./departments { quarter_hour, random_request, random_tray }
import ./inspector { inspect }

fn late_ids(planned: Plan) -> List<Int> { planned.late.map(late => late.tray_id) }

test "a load that has waited keeps its machine, unless the caller starts afresh" {
  policy = Policy { max_wait_seconds: 4 * hour, full_percent: 100 }
  morning = Request { now: 0, trays: [tray(1, 3 * hour)], machines: [machine(1)], policy }
  first = plan(morning)
  expect first.queues[0].loads[0].starts_at == 90 * minute

  newcomers = [2, 3].map(id => tray(id, 150 * minute, [peroxide.id]))
  later = Request { ..morning, now: 90 * minute, trays: newcomers + morning.trays }
  expect late_ids(plan(later, first)) == [2, 3]
  expect late_ids(plan(later)) == [1]
}

test "a new tray joins the load that's waiting for it" {
  policy = Policy { max_wait_seconds: hour, full_percent: 50 }
  morning = Request { now: 0, trays: [tray(1)], machines: [machine(1)], policy }
  later = Request { ..morning, now: minute, trays: [tray(2), tray(1)] }
  loads = plan(later, plan(morning)).queues[0].loads
  expect loads.map(load => (load.starts_at, load.start_reason)) == [(minute, :load_is_full)]
  expect loads[0].placements.map(place => place.tray_id) == [1, 2]
}

test "a tray leaves its planned load when its approval is withdrawn or its machine is gone" {
  morning = Request { now: 0, trays: [tray(1)], machines: [machine(1)] }
  later = each(
    Request { ..morning, trays: [tray(1, cycles: [peroxide.id])] },
    Request { ..morning, machines: [machine(2)] },
    Request { ..morning, machines: [Machine { ..machine(1), shelves: [] }, machine(2)] },
  )

  planned = plan(later, plan(morning))
  inspect(later, planned)
  expect planned.late.is_empty()
}

test "another department's plan, even with its loads doubled, does no harm" (seed: u32) {
  var rng = random.new(seed), other = plan(random_request(edit rng, 10, 3))
  for edit queue in other.queues { queue.loads = queue.loads + queue.loads }

  request = random_request(edit rng, 8, 2)
  inspect(request, plan(request, other))
}

test "over a shift, no tray that was on time becomes late" (seed: u32) {
  set_time_limit(120s)
  var rng = random.new(seed), request = random_request(edit rng, 5, 2)
  var planned = Plan {}, on_time = Set<Int>()
  for id in 0..16 {
    planned = plan(request, planned)
    inspect(request, planned)
    expect not planned.late.any(late => on_time.has(late.tray_id))
    on_time.extend(request.trays.map(one => one.id).filter(one => not late_ids(planned).has(one)))

    follow(planned, edit request, until: request.now + quarter_hour * rng.between(1, 3))
    deadline = request.now + quarter_hour * rng.between(2, 16)
    request.trays.push(Tray { ..random_tray(edit rng, id), waiting_since: request.now, deadline })
    rng.shuffle(edit request.trays)
    rng.shuffle(edit request.machines)
  }
}

// Does as staff would, and starts each load at its time.
fn follow(planned: Plan, edit request: Request, until: Time) {
  for at, queue in planned.queues {
    for load in queue.loads.filter(load => load.starts_at < until) {
      request.machines[at].free_at = load.ends_at
      request.trays.retain(one => not load.placements.any(place => place.tray_id == one.id))
    }
  }

  request.now = until
}
