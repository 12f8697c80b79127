// The area near the pointer, which goes first for as long as it has credit.

import ./area { Area }
import ./backlog { Backlog }
import ./choice { Choice, is_allowed }
import ./pick { count_drawing_on, find_first_step, is_free }
import ./region { Region }
import ./search { Search }
import ./share { Share }

pub type Pointer {
  pub near: Area? = none,
  share: Share,

  // What's left of the area, as its pieces take turns.
  unserved: Region,
  pub readonly search: Search,

  // An area that has no tile of the refresh left, which saves searching it for every piece.
  refreshed: Area? = none,
}

pub fn Pointer.new(head_start: Size, backlog: Backlog) -> Pointer {
  Pointer { share: Share(head_start), unserved: Region(), search: Search(backlog.max_updates + 1) }
}

pub spec fn Pointer.has_credit(self) -> Bool { @share.has_credit() }
pub fn Pointer.count_refresh(edit self) { @refreshed = none }

// Counts bytes that moved ahead for the pointer's sake.
pub fn Pointer.count_overtaking(edit self, bytes: Size) {
  proved require @has_credit()

  @share.spend(bytes)
}

// Counts any other bytes.
pub fn Pointer.count_other(edit self, bytes: Size) {
  @share.earn(bytes)
  @share.forfeit_extra()
}

// Call this when nothing is waiting.
pub fn Pointer.start_over(edit self) {
  @share.renew()
  @unserved.clear()
}

// Returns `turn` if that's near the pointer. Otherwise it returns the oldest update there that can
// go first, or a tile of the refresh, or failing those, something that the oldest is waiting for.
// Returns none if the area has no credit, or nothing waiting.
pub fn Pointer.choose(edit self, turn: Choice, backlog: Backlog) -> Choice? {
  spec updates = backlog.lineup.updates()

  proved require is_allowed(turn, backlog)

  claim if result is some(chosen) {
    is_allowed(chosen, backlog)
      and @has_credit()
      and (@has_a_say(backlog) or backlog.refresh.is_due())
  }

  claim if @near is some(near) and @has_credit() { favors(near, backlog, result else turn) }
  claim if @near is some(near) and @has_credit() {
    if turn.outline(backlog).area.overlaps(near) {
      result == turn
    } else if (result else turn) is :queued(pick)
        and every update in updates { not backlog.refresh.grid.cuts(update) } {
      every older in 0..pick.index {
        not (updates[older].area.overlaps(near)
          and is_free(backlog.lineup, backlog.refresh.grid, older))
      }
    }
  }

  near = try @near
  if not @share.may_move_ahead() { return none }
  if turn.outline(backlog).area.overlaps(near) { return turn }
  (waiting, grid) = (backlog.lineup, backlog.refresh.grid)
  oldest = waiting.find_drawing_on(near, 0)
  if oldest is none and not backlog.refresh.is_due() { return none }
  free = @search.find_among_all(waiting, grid, near)
  if free is some(pick) and not grid.cuts(waiting.updates()[pick.index]) { return :queued(pick) }

  // Pieces take turns, or the first few of each frame would be all that a video ever showed.
  if find_unserved(backlog, near, edit @unserved, edit @search) is some(next) { return next }
  first = free.map(pick => Choice.queued(pick)) else @find_tile(backlog, near)
  if first is some(piece) {
    @unserved.reset(near)
    @unserved.remove(piece.outline(backlog).area)
    return piece
  }

  :queued(find_first_step(waiting, grid, try oldest, near))
}

fn Pointer.find_tile(edit self, backlog: Backlog, near: Area) -> Choice? {
  claim if result is some(found) {
    found is :tile(_) and is_allowed(found, backlog) and found.outline(backlog).area.overlaps(near)
  }

  if @refreshed == near { return none }
  if backlog.refresh.find_in(near) is some(tile) { return :tile(tile) }
  @refreshed = near
  none
}

// Finds what can go first in the next part of the pointer's area that hasn't had its turn.
fn find_unserved(
  backlog: Backlog,
  near: Area,
  edit unserved: Region,
  edit search: Search,
) -> Choice? {
  claim if result is some(found) {
    is_allowed(found, backlog) and found.outline(backlog).area.overlaps(near)
  }

  for _ in 0..unserved.areas().size {
    area = try unserved.areas().min_by(area => (area.top, area.left))
    if area.overlap_with(near) is some(part)
        and find_any(backlog, part, edit search) is some(found) {
      unserved.remove(found.outline(backlog).area)
      return found
    }

    unserved.remove(area)
  }

  none
}

fn find_any(backlog: Backlog, area: Area, edit search: Search) -> Choice? {
  claim if result is some(found) {
    is_allowed(found, backlog) and found.outline(backlog).area.overlaps(area)
  }

  if search.find_among_all(backlog.lineup, backlog.refresh.grid, area) is some(pick) {
    return :queued(pick)
  }

  :tile(try backlog.refresh.find_in(area))
}

// Whether the area has both credit and an update waiting.
pub spec fn Pointer.has_a_say(self, backlog: Backlog) -> Bool {
  @near is some(near) and @has_credit() and count_drawing_on(near, backlog.lineup.updates()) > 0
}

// If any update near the pointer can go first, what's chosen is near the pointer.
pub spec fn favors(near: Area, backlog: Backlog, chosen: Choice) -> Bool {
  is_allowed(chosen, backlog) and every index in 0..backlog.lineup.size {
    if backlog.lineup.updates()[index].area.overlaps(near)
        and is_free(backlog.lineup, backlog.refresh.grid, index) {
      chosen.outline(backlog).area.overlaps(near)
    }
  }
}
