// Which trays can share a run, and where on the shelves they go.

import ./plans { Placement }
import ./request { Cycle, Machine, Percent, Shelf, Tray }
import ./rules

// The trays for one run of a cycle. It holds indexes, so each call has to be given the same trays
// and machine.
pub type Batch {
  pub readonly cycle: Size,
  pub readonly placements: List<Placement> = [],
  pub readonly grams: Int = 0,
  pub readonly needs_test: Bool = false,
  // When the last of its expected trays should be packed, or 0 if it has none.
  pub readonly expected_at: Int = 0,
  used: List<ShelfUse>,
}

data ShelfUse { width_mm: Int = 0, grams: Int = 0 }

// Whether the batch keeps the rules, and its running totals are true.
pub spec fn Batch.is_sound(self, machine: Machine, trays: [Tray]) -> Bool {
  cycle = machine.cycles.get(@cycle) else return false
  rules.is_approved(trays, cycle, @placements)
    and rules.is_within_limits(trays, machine, cycle, @placements)
    and @grams == rules.weight(trays, @placements)
    and @needs_test == rules.asks_for_test(trays, @placements)
    and @expected_at == rules.expected_at(trays, @placements)
    and rules.are_marked(trays, @placements)
    and @used.sum(shelf => shelf.width_mm) == rules.width(trays, @placements)
    and @used.size == machine.shelves.size
    and (every at, shelf in @used {
      shelf.width_mm == rules.width_on(trays, @placements, at)
        and 0 <= shelf.width_mm <= machine.shelves[at].space.width_mm
        and shelf.grams == rules.weight_on(trays, @placements, at)
    })
    and (every place in @placements {
      rules.right_edge(trays, place) <= @used[place.shelf].width_mm
    })
}

// Whether it's worth running, as well as sound.
pub spec fn Batch.is_runnable(self, machine: Machine, trays: [Tray]) -> Bool {
  @is_sound(machine, trays) and not @placements.is_empty()
}

pub fn Batch.new(machine: Machine, cycle: Size) -> Batch {
  require cycle < machine.cycles.size
  claim every trays: List<Tray> { result.is_sound(machine, trays) }

  Batch { cycle, used: List.filled(machine.shelves.size, ShelfUse {}) }
}

// Whether a cycle would take the tray if it had room.
pub fn accepts(cycle: Cycle, tray: Tray) -> Bool {
  tray.cycles.has(cycle.id) and not (tray.needs_test and cycle.test is :unavailable)
}

// Whether the tray may join this batch on that shelf.
fn Batch.has_room(self, machine: Machine, tray: Tray, shelf: Size) -> Bool {
  cycle = machine.cycles[@cycle]
  Shelf { space, max_grams } = machine.shelves[shelf]
  is_right_level = match tray.level {
    :any_shelf => true
    :bottom_shelf => shelf == 0
    :top_shelf => shelf == machine.shelves.size - 1
  }

  tray.space.width_mm <= space.width_mm - @used[shelf].width_mm
    and tray.grams <= max_grams - @used[shelf].grams
    and tray.grams <= cycle.max_grams - @grams
    and tray.space.depth_mm <= space.depth_mm
    and tray.space.height_mm <= space.height_mm
    and is_right_level
    and accepts(cycle, tray)
}

// Chooses a shelf for the tray, or returns none if it can't join. The shelf with the least headroom
// and then the least free width is chosen, which keeps the big gaps for the trays that need them.
pub fn Batch.shelf_for(self, machine: Machine, tray: Tray) -> Size? {
  var best: Size? = none, least_room = (0, 0)
  for at, shelf in machine.shelves {
    if not @has_room(machine, tray, at) { continue }

    room = (Int(shelf.space.height_mm), shelf.space.width_mm - @used[at].width_mm)
    if best is none or room < least_room { (best, least_room) = (at, room) }
  }

  best
}

// Puts `trays[index]` at the end of a shelf's row. Returns false, and changes nothing, if it may
// not go there.
pub fn Batch.add(edit self, machine: Machine, trays: [Tray], index: Size, shelf: Size) -> Bool {
  proved require @is_sound(machine, trays)
  claim @is_sound(machine, trays)

  tray = trays[index]
  if shelf >= machine.shelves.size or not @has_room(machine, tray, shelf) { return false }

  offset_mm = @used[shelf].width_mm
  @placements.push(Placement {
    tray_id: tray.id,
    tray_index: index,
    shelf,
    offset_mm,
    is_expected: tray.is_expected,
  })

  @used[shelf].width_mm += tray.space.width_mm
  @used[shelf].grams += tray.grams
  @grams += tray.grams
  @needs_test = @needs_test or tray.needs_test
  @expected_at = max(@expected_at, tray.expected_at())
  true
}

// Returns the batch without those trays. The rest stay on their shelves, and close up the gaps.
pub fn Batch.without(self, machine: Machine, trays: [Tray], leaving: [Size]) -> Batch {
  claim result.is_sound(machine, trays)

  var rest = Batch(machine, @cycle)
  for place in @placements {
    if leaving.has(place.tray_index) { continue }
    if not rest.add(machine, trays, place.tray_index, place.shelf) { panic("it fitted before") }
  }

  rest
}

pub fn Batch.has_rush(self, trays: [Tray]) -> Bool {
  @placements.any(place => trays[place.tray_index].goes_first())
}

// Whether the batch has that much of either the weight or the shelf width that it may have.
pub fn Batch.is_full(self, machine: Machine, percent: Percent) -> Bool {
  claim every trays: List<Tray> {
    if @is_sound(machine, trays) {
      result == rules.is_full(trays, machine, machine.cycles[@cycle], @placements, percent)
    }
  }

  shelf_grams = machine.shelves.sum(shelf => Int(shelf.max_grams))
  max_grams = min(shelf_grams, machine.cycles[@cycle].max_grams)
  max_width = machine.shelves.sum(shelf => Int(shelf.space.width_mm))
  width = @used.sum(shelf => shelf.width_mm)
  @grams * 100 >= max_grams * percent or width * 100 >= max_width * percent
}
