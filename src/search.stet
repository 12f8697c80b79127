// Tries all of the updates in an area for one that can go first. Thousands may be held up, each by
// a different copy, so it remembers where it found what each was waiting for, and looks there
// first.

import ./area { Area }
import ./grid { Grid }
import ./lineup { Lineup }
import ./pick { Pick, can_send, find_free_part, is_free }
import ./update { Update }

// The places are kept by serial. They're only hints, so it doesn't matter if the line has moved.
pub type Search { places: List<Size> } where places.size > 0

pub fn Search.new(size: Size) -> Search {
  proved require size > 0

  Search { places: List.filled(size, Size(0)) }
}

pub spec fn Search.capacity(self) -> Int { @places.size }

// Finds the oldest update in an area that can go first, or has a piece there that can.
pub fn Search.find_free(edit self, waiting: Lineup, grid: Grid, area: Area) -> Pick? {
  spec updates = waiting.updates()

  claim if result is some(found) { can_send(waiting, grid, found) and found.area.overlaps(area) }
  claim every index in 0..(result?.index else waiting.size) {
    not (updates[index].area.overlaps(area) and is_free(waiting, grid, index))
  }

  var next: Size = 0
  loop {
    invariant every passed in 0..next {
      not (updates[passed].area.overlaps(area) and is_free(waiting, grid, passed))
    }

    decreases waiting.size - next

    index = try waiting.find_drawing_on(area, next)
    if @find_free_part(waiting, grid, index, area) is some(free) { return free }
    next = index + 1
  }
}

fn Search.find_free_part(edit self, waiting: Lineup, grid: Grid, index: Size, area: Area) -> Pick? {
  proved require index < waiting.size and waiting.updates()[index].area.overlaps(area)

  claim if result is some(found) {
    found.index == index and can_send(waiting, grid, found) and found.area.overlaps(area)
  } else {
    not is_free(waiting, grid, index)
  }

  update = waiting.updates()[index]
  if not grid.cuts(update) {
    whole = Pick { index, area: update.area }
    return if @find_blocker(waiting, whole) is none { whole } else { none }
  }

  // Most pieces would have no room for their slices, so only a few are tried.
  if waiting.room() < 4 { return find_free_part(waiting, grid, index, area) }
  wanted = try update.area.overlap_with(area)
  tiles = grid.tiles_under(wanted)
  for row in Int(tiles.top)..tiles.bottom {
    var column: Size = tiles.left
    while column < tiles.right {
      invariant (row == tiles.top and column == tiles.left) or not is_free(waiting, grid, index)
      decreases tiles.right - column

      pick = Pick { index, area: grid.piece(update.area, column, row) }
      prove pick.area.contains(grid.piece(wanted, column, row))
      blocker = @find_blocker(waiting, pick) else return pick

      // It holds up the pieces to the right as well, as far as it reaches.
      held = if blocker.source() is some(source) and source.overlaps(pick.area) {
        source
      } else {
        blocker.area
      }

      column = max(column + 1, grid.tiles_under(held).right)
    }
  }

  none
}

// Finds an earlier update that a pick mustn't overtake.
fn Search.find_blocker(edit self, waiting: Lineup, pick: Pick) -> Update? {
  proved require pick.index < waiting.size

  claim (result is none) == every earlier in 0..pick.index {
    not waiting.updates()[earlier].conflicts(pick.outline(waiting))
  }

  held = pick.outline(waiting)
  edit place = @places[Int(held.serial) % @places.size]

  // It's usually where it was, or one place further forward.
  for at in reverse max(place - 1, 0)..min(place + 1, pick.index) {
    if waiting.updates()[at].conflicts(held) {
      place = at
      return waiting.updates()[at]
    }
  }

  middle = min(place, pick.index)
  var reach: Size = 16
  loop {
    decreases pick.index - reach

    (from, to) = (max(middle - reach, 0), min(middle + reach, pick.index))
    if waiting.find_last_conflict(held, from, to) is some(found) {
      place = found
      return waiting.updates()[found]
    }

    if to - from == pick.index { return none }
    reach = min(16 * reach, pick.index)
  }
}
