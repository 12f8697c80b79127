// Chooses which waiting update to send next.

import ./area { Area }
import ./backlog { Limit }
import ./lineup { Lineup }
import ./round { Round, is_drawn, serves }
import ./update { Serial, Update }

// How many of the oldest updates in an area are tried. Each takes a search, so trying them all
// would take seconds to drain a backlog in which thousands are held up by different copies.
const max_candidates = 16

// Gives each part of the screen its turn, and favors the area near the pointer without letting it
// starve the rest.
pub type Priority {
  pub near: Area? = none,
  pub readonly round: Round,
  max_lead: Limit,

  // The bytes that were sent out of turn, less those that have been sent in turn since.
  lead: Size = 0,
}

pub fn Priority.new(max_lead: Limit, take round: Round) -> Priority { Priority { round, max_lead } }

// Returns the index of the update to send, and counts it as sent.
pub fn Priority.next(edit self, waiting: Lineup) -> Size {
  require waiting.size > 0
  proved require waiting.size <= @round.capacity()

  claim can_go_first(waiting.updates(), result)
  claim if @near is some(near) and old @lead < @max_lead { favors(near, waiting.updates(), result) }
  claim @round.capacity() == (old @round).capacity()

  // A round gives a turn to every update that's waiting when it begins, and no pixel loses its
  // turn.
  claim every x: Int {
    every y: Int {
      every serial: Serial {
        if is_due(old @round, waiting.updates(), x, y, serial) {
          @round.owes(x, y, serial) or serves(waiting.updates()[result], x, y, serial)
        }
      }
    }
  }

  turn = find_turn(edit @round, waiting)
  index = if @near is some(near) and @lead < @max_lead {
    choose_next(waiting, near, turn)
  } else {
    turn
  }

  update = waiting.updates()[index]
  @round.mark_sent(update)
  if index == turn {
    @round.spend(update.wire_size())
    @lead = max(@lead - update.wire_size(), 0)
  } else {
    @lead += update.wire_size()
  }

  index
}

pub fn Priority.count_draw(edit self) -> Serial { @round.count_draw() }

// Call this when nothing is left that was overtaken.
pub fn Priority.start_over(edit self) {
  @lead = 0
  @round.start_over()
}

// Finds the update whose turn it is. A turn is put off if what's there has to wait. When only those
// are left, what they're waiting for is sent.
fn find_turn(edit round: Round, waiting: Lineup) -> Size {
  require waiting.size > 0
  proved require waiting.size <= round.capacity()

  claim can_go_first(waiting.updates(), result) and round.capacity() == (old round).capacity()
  claim every x: Int {
    every y: Int {
      every serial: Serial {
        if is_due(old round, waiting.updates(), x, y, serial) { round.owes(x, y, serial) }
      }
    }
  }

  while round.current() is some(area) {
    decreases round.turns_untried()

    if find_free(waiting, area) is some(free) { return free }
    round.put_off_current()
  }

  if round.find_overdue(waiting) is some(index) { return find_first_step(waiting, index) }
  round.begin(waiting)
  0
}

// Returns `turn` if that's near the pointer, or nothing is. Otherwise it returns the oldest
// candidate that can go first, or if they all have to wait, something that the oldest is waiting
// for.
fn choose_next(waiting: Lineup, near: Area, turn: Size) -> Size {
  spec updates = waiting.updates()

  proved require can_go_first(updates, turn)

  claim can_go_first(updates, result) and favors(near, updates, result)
  claim if updates[turn].area.overlaps(near) or count_drawing_on(near, updates) == 0 {
    result == turn
  } else {
    every older in 0..result {
      not (is_candidate(near, updates, older) and can_go_first(updates, older))
    }
  }

  if waiting.updates()[turn].area.overlaps(near) { return turn }
  oldest = waiting.find_drawing_on(near, 0) else return turn
  find_free(waiting, near) else find_first_step(waiting, oldest)
}

// Returns `wanted` if that can go first, or else something that it's waiting for which can.
fn find_first_step(waiting: Lineup, wanted: Size) -> Size {
  require wanted < waiting.size

  claim result <= wanted and can_go_first(waiting.updates(), result)

  var index = wanted
  while find_blocker(waiting, index) is some(blocker) {
    decreases index

    index = blocker
  }

  index
}

// Finds the first of the candidates in an area that can go first.
fn find_free(waiting: Lineup, area: Area) -> Size? {
  spec updates = waiting.updates()

  claim if result is some(found) {
    can_go_first(updates, found) and updates[found].area.overlaps(area)
  }

  claim every index in 0..(result else waiting.size) {
    not (is_candidate(area, updates, index) and can_go_first(updates, index))
  }

  var next: Size = 0
  for tried in 0..max_candidates {
    invariant next <= waiting.size and count_drawing_on(area, updates[..next]) == tried
    invariant every passed in 0..next {
      not (updates[passed].area.overlaps(area) and can_go_first(updates, passed))
    }

    index = try waiting.find_drawing_on(area, next)
    if find_blocker(waiting, index) is none { return index }
    next = index + 1
  }

  none
}

// Finds the closest earlier update that this one mustn't overtake.
fn find_blocker(waiting: Lineup, index: Size) -> Size? {
  require index < waiting.size

  claim (result is none) == can_go_first(waiting.updates(), index)
  claim if result is some(found) { found < index }

  waiting.find_last_conflict(waiting.updates()[index], 0, index)
}

pub spec fn can_go_first(updates: [Update], index: Int) -> Bool {
  0 <= index < updates.size
    and every earlier in 0..index { not updates[earlier].conflicts(updates[index]) }
}

// Whether a pixel of a draw has a turn to come, in this round or the one that's about to begin. It
// needs none if nothing is waiting to draw there.
spec fn is_due(round: Round, waiting: [Update], x: Int, y: Int, serial: Serial) -> Bool {
  if round.turns_left() > 0 { return round.owes(x, y, serial) and is_drawn(waiting, x, y) }
  any update in waiting { update.area.has(x, y) and update.serial == serial }
}

// If a candidate can go first, the chosen update is near the pointer.
spec fn favors(near: Area, updates: [Update], chosen: Int) -> Bool {
  0 <= chosen < updates.size and every index in 0..updates.size {
    if is_candidate(near, updates, index) and can_go_first(updates, index) {
      updates[chosen].area.overlaps(near)
    }
  }
}

spec fn is_candidate(area: Area, updates: [Update], index: Int) -> Bool {
  0 <= index < updates.size
    and updates[index].area.overlaps(area)
    and count_drawing_on(area, updates[..index]) < max_candidates
}

spec fn count_drawing_on(area: Area, updates: [Update]) -> Int {
  updates.count(update => update.area.overlaps(area))
}
