// The terms and lemmas that only the proofs of previous.stet need.

part of previous

// Whether each of these trays that's in the request is still to be placed.
spec fn awaits(request: Request, unplaced: Map<Int, Size>, placements: [Placement]) -> Bool {
  every place in placements {
    unplaced.get(place.tray_id) == index_of(request, place.tray_id)
  }
}

// Whether the two have the same trays on the same shelves.
spec fn is_same_layout(these: [Placement], those: [Placement]) -> Bool {
  these.size == those.size and every at, place in these {
    place.tray_index == those[at].tray_index and place.shelf == those[at].shelf
  }
}

proof fn waiting_grows(request: Request, placements: [Placement], count: Int) {
  require 0 <= count <= placements.size
  decreases placements.size - count
  claim still_waiting(request, placements[..count]).is_prefix_of(still_waiting(request, placements))

  if count < placements.size {
    waiting_grows(request, placements, count + 1)
    prove identical(placements[..count + 1][..count], placements[..count])
  } else {
    prove identical(placements[..count], placements)
  }
}

proof fn part_weighs_less(trays: [Tray], placements: [Placement], count: Int, shelf: Int) {
  require 0 <= count <= placements.size
  claim rules.weight(trays, placements[..count]) <= rules.weight(trays, placements)
  claim rules.weight_on(trays, placements[..count], shelf)
    <= rules.weight_on(trays, placements, shelf)
}
