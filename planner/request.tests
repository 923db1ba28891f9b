import ./samples { machine, steam, tray }

test "a request may be empty, and machines may share a cycle" {
  expect Request { now: 0, trays: [], machines: [] }.validate() succeeds

  request = Request { now: 0, trays: [tray(1), tray(2)], machines: [machine(1), machine(2)] }
  expect request.validate() succeeds
}

test "an id that's used twice is refused" {
  trays = Request { now: 0, trays: [tray(7), tray(8), tray(7)], machines: [] }
  expect trays.validate() fails :duplicate_tray(7)

  machines = Request { now: 0, trays: [], machines: [machine(3), machine(3)] }
  expect machines.validate() fails :duplicate_machine(3)

  cycles = Request { now: 0, trays: [], machines: [machine(3, [steam, steam])] }
  expect cycles.validate() fails :machine_repeats_cycle(3)
}

test "a tray that isn't waiting yet is refused" {
  trays = [Tray { ..tray(7), waiting_since: 100 }]
  expect Request { now: 99, trays, machines: [] }.validate() fails :tray_from_future(7)
  expect Request { now: 100, trays, machines: [] }.validate() succeeds
}

test "an expected tray may have any time" {
  trays = [Tray { ..tray(7), waiting_since: 100, is_expected: true }]
  expect Request { now: each(99, 100, 101), trays, machines: [] }.validate() succeeds
}
