// Tries all of the updates in an area for one that can go first. Thousands may be held up, each by
// a different copy, so it remembers where it found what each was waiting for, and looks there
// first.

import ./area { Area }
import ./grid { Grid }
import ./lineup { Lineup }
import ./pick { Pick, can_send, find_candidate_piece, is_free }

// The hints are places in line, kept by serial. It doesn't matter if the line has moved since.
pub type Search { hints: List<Size> } where hints.size > 0

pub fn Search.new(size: Size) -> Search {
  proved require size > 0

  Search { hints: List.filled(size, Size(0)) }
}

pub spec fn Search.capacity(self) -> Int { @hints.size }

// Finds the oldest update in an area that can go first, or has a piece there that can. In a
// backlog that's nearly full, most pieces have no room for their slices, so only a few are tried.
pub fn Search.find_among_all(edit self, waiting: Lineup, grid: Grid, area: Area) -> Pick? {
  spec updates = waiting.updates()

  claim if result is some(found) { can_send(waiting, grid, found) and found.area.overlaps(area) }
  claim every index in 0..(result?.index else waiting.size) {
    not (updates[index].area.overlaps(area) and is_free(waiting, grid, index))
  }

  var next: Size = 0
  loop {
    invariant every passed in 0..next {
      not (updates[passed].area.overlaps(area) and is_free(waiting, grid, passed))
    }

    decreases waiting.size - next

    index = try waiting.find_drawing_on(area, next)
    if not grid.cuts(waiting.updates()[index]) {
      whole = Pick.whole(waiting, index)
      if @find_blocker_near_hint(waiting, whole) is none { return whole }
    } else if waiting.room() >= 4 {
      if @find_among_all_pieces(waiting, grid, index, area) is some(piece) { return piece }
    } else if find_candidate_piece(waiting, grid, index, area) is some(piece) {
      return piece
    }

    next = index + 1
  }
}

// Finds the first of a large block's pieces in an area that can go first.
fn Search.find_among_all_pieces(
  edit self,
  waiting: Lineup,
  grid: Grid,
  index: Size,
  area: Area,
) -> Pick? {
  proved require index < waiting.size and waiting.updates()[index].area.overlaps(area)
  proved require grid.cuts(waiting.updates()[index])
  proved require waiting.room() >= 4

  claim if result is some(found) {
    found.index == index and can_send(waiting, grid, found) and found.area.overlaps(area)
  } else {
    not is_free(waiting, grid, index)
  }

  update = waiting.updates()[index]
  wanted = try update.area.overlap_with(area)
  tiles = grid.tiles_under(wanted)
  for row in Int(tiles.top)..tiles.bottom {
    var column: Size = tiles.left
    while column < tiles.right {
      invariant (row == tiles.top and column == tiles.left) or not is_free(waiting, grid, index)
      decreases tiles.right - column

      pick = Pick { index, area: grid.piece(update.area, column, row) }
      prove pick.area.contains(grid.piece(wanted, column, row))
      place = @find_blocker_near_hint(waiting, pick) else return pick
      blocker = waiting.updates()[place]

      // It holds up the pieces to the right as well, as far as it reaches.
      held = if blocker.source() is some(source) and source.overlaps(pick.area) {
        source
      } else {
        blocker.area
      }

      column = max(column + 1, grid.tiles_under(held).right)
    }
  }

  none
}

// Finds an earlier update that a pick mustn't overtake, looking outward from where the last was.
// It usually takes only a step, so a call would add a tenth to a search.
inline fn Search.find_blocker_near_hint(edit self, waiting: Lineup, pick: Pick) -> Size? {
  proved require pick.index < waiting.size

  claim if result is some(found) { found < pick.index }
  claim (result is none) == every earlier in 0..pick.index {
    not waiting.updates()[earlier].conflicts(pick.outline(waiting))
  }

  held = pick.outline(waiting)
  edit hint = @hints[Int(held.serial) % @hints.size]

  // It's usually where it was, or one place further forward.
  for at in reverse max(hint - 1, 0)..min(hint + 1, pick.index) {
    if waiting.updates()[at].conflicts(held) {
      hint = at
      return at
    }
  }

  middle = min(hint, pick.index)
  var reach: Size = 16
  loop {
    decreases pick.index - reach

    (from, to) = (max(middle - reach, 0), min(middle + reach, pick.index))
    if waiting.find_last_conflict(held, from, to) is some(found) {
      hint = found
      return found
    }

    if to - from == pick.index { return none }
    reach = min(16 * reach, pick.index)
  }
}
