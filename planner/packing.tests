import ./request { Space }
import ./samples { machine, peroxide, shelf, space, steam, tray }

// Packs the trays in order for a machine's first cycle. Returns the shelf and offset of each one
// that fits.
fn packed(trays: [Tray], into: Machine = machine(1)) -> List<(Int, Int)> {
  var batch = Batch(into, 0)
  for index, next in trays {
    if batch.shelf_for(into, next) is some(chosen) { expect batch.add(into, trays, index, chosen) }
  }

  batch.placements.map(place => (Int(place.shelf), place.offset_mm))
}

test "trays stand side by side until the shelves are full" {
  expect packed(List.filled_by(5, id => tray(id))) == [(0, 0), (0, 300), (1, 0), (1, 300)]
}

test "a tray only joins a cycle that's listed for it" {
  expect packed([tray(1, cycles: [peroxide.id]), tray(2, cycles: [])]).is_empty()
  expect packed([tray(1, cycles: [peroxide.id, steam.id])]) == [(0, 0)]
}

test "a tray that needs a test doesn't join a cycle that has none" {
  untested = machine(1, [Cycle { ..steam, test: :unavailable }])
  expect packed([Tray { ..tray(1), needs_test: true }], untested).is_empty()
  expect packed([tray(1)], untested) == [(0, 0)]
}

test "a shelf and a load can be filled to the gram, and no further" {
  heavy = Tray { ..tray(1), grams: 19_999, space: space(100) }
  expect packed([heavy, Tray { ..heavy, grams: 1 }]) == [(0, 0), (0, 100)]
  expect packed([heavy, Tray { ..heavy, grams: 2 }]) == [(0, 0), (1, 0)]
  expect packed([heavy, Tray { ..heavy, grams: 10_001 }]) == [(0, 0), (1, 0)]
  expect packed([heavy, Tray { ..heavy, grams: 10_002 }]) == [(0, 0)]
}

test "a tray has to fit a shelf in every direction" {
  exact = shelf.space
  expect packed([Tray { ..tray(1), space: exact }]) == [(0, 0)]

  larger = each(
    Space { ..exact, width_mm: 601 },
    Space { ..exact, depth_mm: 601 },
    Space { ..exact, height_mm: 201 },
  )

  expect packed([Tray { ..tray(1), space: larger }]).is_empty()
}

test "a tray that needs the top or the bottom shelf goes nowhere else" {
  expect packed(List.filled(3, Tray { ..tray(1), level: :top_shelf })) == [(1, 0), (1, 300)]
  expect packed(List.filled(3, Tray { ..tray(1), level: :bottom_shelf })) == [(0, 0), (0, 300)]
}

test "a low tray leaves the tall shelf free" {
  uneven = Machine { ..machine(1), shelves: [Shelf { ..shelf, space: space(600, 400) }, shelf] }
  expect packed([tray(1), Tray { ..tray(2), space: space(600, 400) }], uneven) == [(1, 0), (0, 0)]
}

test "a shelf that the machine doesn't have is refused" {
  var batch = Batch(machine(1), 0)
  expect not batch.add(machine(1), [tray(1)], 0, 2)
  expect batch.placements.is_empty()
}
