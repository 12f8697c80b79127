// Chooses which waiting update to send next.

import ./area { Area }
import ./grid { Grid }
import ./lineup { Lineup }
import ./pick {
  Pick, can_send, count_drawing_on, find_first_step, find_free, is_candidate, is_free,
}
import ./region { Region }
import ./round { Round, is_drawn, serves }
import ./update { Serial, Update }

// Gives each part of the screen its turn, and favors the area near the pointer without letting it
// starve the rest.
pub type Priority {
  pub near: Area? = none,
  pub readonly round: Round,
  max_lead: Size,

  // The bytes that were sent out of turn, less those that have been sent in turn since.
  lead: Size = 0,

  // What's left of the pointer's area, as its pieces take turns.
  unserved: Region,
}

pub fn Priority.new(max_lead: Size, take round: Round) -> Priority {
  Priority { round, max_lead, unserved: Region() }
}

// Returns what to send, and counts it as sent.
pub fn Priority.next(edit self, waiting: Lineup, grid: Grid) -> Pick {
  require waiting.size > 0
  proved require waiting.size <= @round.capacity()

  claim can_send(waiting, grid, result)
  claim if @near is some(near) and old @lead < @max_lead { favors(near, waiting, grid, result) }
  claim @round.capacity() == (old @round).capacity()

  // A round gives a turn to every update that's waiting when it begins, and no pixel loses its
  // turn.
  claim every x: Int {
    every y: Int {
      every serial: Serial {
        if is_due(old @round, waiting.updates(), x, y, serial) {
          @round.owes(x, y, serial) or serves(result.outline(waiting), x, y, serial)
        }
      }
    }
  }

  turn = find_turn(edit @round, waiting, grid)
  chosen = if @near is some(near) and @lead < @max_lead {
    choose_next(waiting, grid, near, turn, edit @unserved)
  } else {
    turn
  }

  update = chosen.outline(waiting)
  @round.mark_sent(update)
  if chosen == turn {
    @round.spend(update.wire_size())
    @lead = max(@lead - update.wire_size(), 0)
  } else {
    @lead += update.wire_size()
  }

  chosen
}

pub fn Priority.count_draw(edit self) -> Serial { @round.count_draw() }

// Call this when nothing is left that was overtaken.
pub fn Priority.start_over(edit self) {
  @lead = 0
  @unserved.clear()
  @round.start_over()
}

// Finds the update whose turn it is. A turn is put off if what's there has to wait. When only those
// are left, what they're waiting for is sent.
fn find_turn(edit round: Round, waiting: Lineup, grid: Grid) -> Pick {
  require waiting.size > 0
  proved require waiting.size <= round.capacity()

  claim can_send(waiting, grid, result) and round.capacity() == (old round).capacity()
  claim every x: Int {
    every y: Int {
      every serial: Serial {
        if is_due(old round, waiting.updates(), x, y, serial) { round.owes(x, y, serial) }
      }
    }
  }

  while round.current() is some(area) {
    decreases round.turns_untried()

    if find_free(waiting, grid, area) is some(free) { return free }
    round.put_off_current()
  }

  if round.find_overdue(waiting, grid) is some((index, area)) {
    return find_first_step(waiting, grid, index, area)
  }

  round.begin(waiting)
  pick.oldest(waiting, grid)
}

// Returns `turn` if that's near the pointer, or nothing is. Otherwise it returns the oldest
// candidate that can go first, or if they all have to wait, something that the oldest is waiting
// for. Pieces take turns, or the first few of each frame would be all that a video ever showed.
fn choose_next(waiting: Lineup, grid: Grid, near: Area, turn: Pick, edit unserved: Region) -> Pick {
  spec updates = waiting.updates()

  proved require can_send(waiting, grid, turn)

  claim can_send(waiting, grid, result) and favors(near, waiting, grid, result)
  claim if turn.area.overlaps(near) or count_drawing_on(near, updates) == 0 {
    result == turn
  } else if every update in updates { not grid.cuts(update) } {
    every older in 0..result.index {
      not (is_candidate(near, updates, older) and is_free(waiting, grid, older))
    }
  }

  if turn.area.overlaps(near) { return turn }
  oldest = waiting.find_drawing_on(near, 0) else return turn
  free = find_free(waiting, grid, near) else return find_first_step(waiting, grid, oldest, near)
  if not grid.cuts(waiting.updates()[free.index]) { return free }
  if find_unserved(waiting, grid, near, edit unserved) is some(next) { return next }
  unserved.reset(near)
  unserved.remove(free.area)
  free
}

// Finds what can go first in the next part of the pointer's area that hasn't had its turn.
fn find_unserved(waiting: Lineup, grid: Grid, near: Area, edit unserved: Region) -> Pick? {
  claim if result is some(found) { can_send(waiting, grid, found) and found.area.overlaps(near) }

  for _ in 0..unserved.areas().size {
    area = try unserved.areas().min_by(area => (area.top, area.left))
    if area.overlap_with(near) is some(part) and find_free(waiting, grid, part) is some(free) {
      unserved.remove(free.area)
      return free
    }

    unserved.remove(area)
  }

  none
}

// Whether a pixel of a draw has a turn to come, in this round or the one that's about to begin. It
// needs none if nothing is waiting to draw there.
spec fn is_due(round: Round, waiting: [Update], x: Int, y: Int, serial: Serial) -> Bool {
  if round.turns_left() > 0 { return round.owes(x, y, serial) and is_drawn(waiting, x, y) }
  any update in waiting { update.area.has(x, y) and update.serial == serial }
}

// If a candidate can go first, what's chosen is near the pointer.
spec fn favors(near: Area, waiting: Lineup, grid: Grid, chosen: Pick) -> Bool {
  every index in 0..waiting.size {
    if is_candidate(near, waiting.updates(), index) and is_free(waiting, grid, index) {
      chosen.area.overlaps(near)
    }
  }
}
