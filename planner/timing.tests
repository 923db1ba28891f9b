import ./samples { hour, minute, peroxide, steam }

// These are out of order, and the last two overlap.
const breaks: List<Downtime> = [
  Downtime { from: 300, until: 400 },
  Downtime { from: 150, until: 250 },
  Downtime { from: 100, until: 200 },
]

test earliest_start {
  [], 7, 50       => 7
  breaks, 50, 50  => 50
  breaks, 51, 50  => 250
  breaks, 51, 51  => 400
  breaks, 399, 1  => 400
  breaks, 500, 50 => 500
}

test "a load cools, and is tested if a tray asks for it or the cycle always is" {
  expect turnaround(steam, false) == 90 * minute
  expect turnaround(steam, true) == 2 * hour
  expect turnaround(peroxide, each(false, true)) == hour
}
