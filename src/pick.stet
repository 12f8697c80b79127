// Finds something that can be sent ahead of the updates before it: a whole update, or one piece of
// a large block.

import ./area { Area }
import ./grid { Grid }
import ./lineup { Lineup }
import ./update { Update, present }

// An area's candidates are its oldest updates, and the first pieces of each. Each takes a search of
// the backlog, so a turn only tries this many. Near the pointer, a `Search` tries everything.
pub const max_candidates = 16

// The part of the update at `index` that's on `area`.
pub data Pick { index: Size, area: Area }

pub fn Pick.whole(waiting: Lineup, index: Size) -> Pick {
  require index < waiting.size

  Pick { index, area: waiting.updates()[index].area }
}

// Returns an update that draws and reads where a pick does, and takes as many bytes.
pub fn Pick.outline(self, waiting: Lineup) -> Update {
  require @index < waiting.size

  update = waiting.updates()[@index]
  if update.paint is :block(_) { Update { ..update, area: @area } } else { update }
}

// Finds the first of the candidates in an area that can go first.
pub fn find_free_candidate(waiting: Lineup, grid: Grid, area: Area) -> Pick? {
  spec updates = waiting.updates()

  claim if result is some(found) { can_send(waiting, grid, found) and found.area.overlaps(area) }
  claim every index in 0..(result?.index else waiting.size) {
    not (is_candidate(area, updates, index) and is_free(waiting, grid, index))
  }

  var next: Size = 0
  for tried in 0..max_candidates {
    invariant next <= waiting.size and count_drawing_on(area, updates[..next]) == tried
    invariant every passed in 0..next {
      not (updates[passed].area.overlaps(area) and is_free(waiting, grid, passed))
    }

    index = try waiting.find_drawing_on(area, next)
    if grid.cuts(waiting.updates()[index]) {
      if find_candidate_piece(waiting, grid, index, area) is some(piece) { return piece }
    } else if find_closest_blocker(waiting, Pick.whole(waiting, index)) is none {
      return Pick.whole(waiting, index)
    }

    next = index + 1
  }

  none
}

// Finds the first of a large block's candidate pieces in an area that can go first.
pub fn find_candidate_piece(waiting: Lineup, grid: Grid, index: Size, area: Area) -> Pick? {
  proved require index < waiting.size and waiting.updates()[index].area.overlaps(area)
  proved require grid.cuts(waiting.updates()[index])

  claim if result is some(found) {
    found.index == index and can_send(waiting, grid, found) and found.area.overlaps(area)
  } else {
    not is_free(waiting, grid, index)
  }

  update = waiting.updates()[index]
  wanted = try update.area.overlap_with(area)
  tiles = grid.tiles_under(wanted)
  for n in 0..min(tiles.pixel_count(), max_candidates) {
    invariant n == 0 or not is_free(waiting, grid, index)

    (column, row) = (tiles.left + n % tiles.width(), tiles.top + n / tiles.width())
    pick = Pick { index, area: grid.piece(update.area, column, row) }
    prove pick.area.contains(grid.piece(wanted, column, row))
    if has_room(waiting, pick) and find_closest_blocker(waiting, pick) is none { return pick }
  }

  none
}

// Returns what an update draws first on an area if that can go first, or else something that it's
// waiting for which can.
pub fn find_first_step(waiting: Lineup, grid: Grid, wanted: Size, area: Area) -> Pick {
  require wanted < waiting.size

  claim result.index <= wanted and can_send(waiting, grid, result)

  var pick = first_part(waiting, grid, wanted, area)
  while find_closest_blocker(waiting, pick) is some(index) {
    decreases pick.index

    held = pick.outline(waiting)
    needed = held.source() else held.area
    is_read = waiting.updates()[index].area.overlaps(needed)
    pick = first_part(waiting, grid, index, if is_read { needed } else { held.area })
  }

  if has_room(waiting, pick) { pick } else { oldest(waiting, grid) }
}

// Returns the oldest update, or the piece at its top left corner. There's always room for that.
pub fn oldest(waiting: Lineup, grid: Grid) -> Pick {
  require waiting.size > 0

  claim result.index == 0 and can_send(waiting, grid, result)

  first_part(waiting, grid, 0, waiting.updates()[0].area)
}

// Returns an update, or if it goes in pieces, its first one in an area.
fn first_part(waiting: Lineup, grid: Grid, index: Size, area: Area) -> Pick {
  require index < waiting.size

  claim result.index == index and is_pick(waiting, grid, result)
  claim if area == waiting.updates()[index].area { result.area.corner() == area.corner() }

  update = waiting.updates()[index]
  if not grid.cuts(update) { return Pick.whole(waiting, index) }
  tiles = grid.tiles_under(update.area.overlap_with(area) else update.area)
  Pick { index, area: grid.piece(update.area, tiles.left, tiles.top) }
}

// Whether the slices that a pick leaves behind would leave a place free, which `oldest` may need.
fn has_room(waiting: Lineup, pick: Pick) -> Bool {
  require pick.index < waiting.size

  slices = waiting.updates()[pick.index].area.without(pick.area)
  slices.count(slice => slice is not none) <= waiting.room()
}

// Finds the closest earlier update that a pick mustn't overtake.
fn find_closest_blocker(waiting: Lineup, pick: Pick) -> Size? {
  require pick.index < waiting.size

  claim if result is some(found) { found < pick.index }
  claim (result is none) == every earlier in 0..pick.index {
    not waiting.updates()[earlier].conflicts(pick.outline(waiting))
  }

  waiting.find_last_conflict(pick.outline(waiting), 0, pick.index)
}

pub spec fn can_go_first(updates: [Update], index: Int) -> Bool {
  0 <= index < updates.size
    and every earlier in 0..index { not updates[earlier].conflicts(updates[index]) }
}

// A pick overtakes nothing that it overlaps, reads from or is read by, and there's a place for each
// slice that it leaves behind.
pub spec fn can_send(waiting: Lineup, grid: Grid, pick: Pick) -> Bool {
  is_pick(waiting, grid, pick)
    and (every earlier in 0..pick.index {
      not waiting.updates()[earlier].conflicts(pick.outline(waiting))
    })
    and (has_room(waiting, pick)
      or (pick.index == 0 and pick.area.corner() == waiting.updates()[0].area.corner()))
}

// It's one piece of an update that goes in pieces, or the whole of any other.
spec fn is_pick(waiting: Lineup, grid: Grid, pick: Pick) -> Bool {
  update = waiting.updates().get(pick.index) else return false
  if grid.cuts(update) { grid.is_piece(pick.area, update.area) } else { pick.area == update.area }
}

// There's room for what `oldest` leaves behind. That's two slices, of which the first is the rest
// of a row, or in a single row it's one.
pub spec fn can_go_on(waiting: Lineup, grid: Grid) -> Bool {
  waiting.room() > 0 or (waiting.size > 0 and grid.is_in_one_row(waiting.updates()[0].area))
}

pub proof fn Pick.leaves_room(self, waiting: Lineup, grid: Grid, slices: [Update?; 4]) {
  require @index < waiting.size and can_send(waiting, grid, self) and can_go_on(waiting, grid)

  spec block = waiting.updates()[@index]
  spec left = present(slices)

  require grid.cuts(block)
  require every at in 0..4 { slices[at]?.area == block.area.without(@area)[at] }

  claim left.size <= waiting.room()
    or (left.size == waiting.room() + 1 and @index == 0 and grid.is_in_one_row(left[0].area))
  claim if @area == block.area { left.size == 0 }

  unfold present(slices) 5
}

// Whether an update can go first, with room for the slices if it goes in pieces.
pub spec fn is_free(waiting: Lineup, grid: Grid, index: Int) -> Bool {
  can_go_first(waiting.updates(), index)
    and (not grid.cuts(waiting.updates()[index]) or waiting.room() >= 4)
}

pub spec fn is_candidate(area: Area, updates: [Update], index: Int) -> Bool {
  0 <= index < updates.size
    and updates[index].area.overlaps(area)
    and count_drawing_on(area, updates[..index]) < max_candidates
}

pub spec fn count_drawing_on(area: Area, updates: [Update]) -> Int {
  updates.count(update => update.area.overlaps(area))
}
