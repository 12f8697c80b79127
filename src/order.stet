// Chooses which waiting update to send next.

import ./area { Area }
import ./backlog { Limit }
import ./lineup { Lineup }
import ./update { Update }

// How many of the oldest updates near the pointer are tried. Each takes a search, so trying them
// all would take seconds to drain a backlog in which thousands are held up by different copies.
const max_candidates = 16

// Favors the area near the pointer, without letting it starve the rest of the screen.
pub type Priority {
  pub near: Area? = none,
  max_lead: Limit,

  // The bytes that were sent out of turn, less those that have been sent in turn since.
  lead: Size = 0,
}

pub fn Priority.new(max_lead: Limit) -> Priority { Priority { max_lead } }

// Returns the index of the update to send, and counts it as sent.
pub fn Priority.next(edit self, waiting: Lineup) -> Size {
  require waiting.size > 0

  claim can_go_first(waiting.updates(), result)
  claim if @near is some(near) and old @lead < @max_lead {
    is_best_for(near, waiting.updates(), result)
  } else {
    result == 0
  }

  index = if @near is some(near) and @lead < @max_lead { choose_next(waiting, near) } else { 0 }
  size = waiting.updates()[index].wire_size()
  @lead = if index > 0 { @lead + size } else { max(@lead - size, 0) }
  index
}

// Call this when nothing is left that was overtaken.
pub fn Priority.reset_lead(edit self) { @lead = 0 }

// Returns the oldest candidate that can go first. If they all have to wait, it returns something
// that the oldest is waiting for, and if there are none, the front.
fn choose_next(waiting: Lineup, near: Area) -> Size {
  require waiting.size > 0

  claim can_go_first(waiting.updates(), result) and is_best_for(near, waiting.updates(), result)

  var index = waiting.find_drawing_on(near, 0) else return 0
  if find_free(waiting, near) is some(free) { return free }
  while find_blocker(waiting, index) is some(blocker) {
    decreases index

    index = blocker
  }

  index
}

// Finds the first of the candidates in `near` that can go first.
fn find_free(waiting: Lineup, near: Area) -> Size? {
  spec updates = waiting.updates()

  claim if result is some(found) {
    can_go_first(updates, found) and updates[found].area.overlaps(near)
  }

  claim every index in 0..(result else waiting.size) {
    not (is_candidate(near, updates, index) and can_go_first(updates, index))
  }

  var next: Size = 0
  for tried in 0..max_candidates {
    invariant next <= waiting.size and count_drawing_on(near, updates[..next]) == tried
    invariant every passed in 0..next {
      not (updates[passed].area.overlaps(near) and can_go_first(updates, passed))
    }

    index = try waiting.find_drawing_on(near, next)
    if find_blocker(waiting, index) is none { return index }
    next = index + 1
  }

  none
}

// Finds the closest earlier update that this one mustn't overtake.
fn find_blocker(waiting: Lineup, index: Size) -> Size? {
  require index < waiting.size

  claim (result is none) == can_go_first(waiting.updates(), index)
  claim if result is some(found) { found < index }

  waiting.find_last_conflict(waiting.updates()[index], 0, index)
}

pub spec fn can_go_first(updates: [Update], index: Int) -> Bool {
  0 <= index < updates.size
    and every earlier in 0..index { not updates[earlier].conflicts(updates[index]) }
}

// If a candidate can go first, the oldest such one is chosen. If there's no update near the pointer
// at all, the front is.
spec fn is_best_for(near: Area, updates: [Update], chosen: Int) -> Bool {
  0 <= chosen < updates.size
    and (chosen == 0 or any update in updates { update.area.overlaps(near) })
    and every index in 0..updates.size {
      if is_candidate(near, updates, index) and can_go_first(updates, index) {
        chosen <= index and updates[chosen].area.overlaps(near)
      }
    }
}

spec fn is_candidate(near: Area, updates: [Update], index: Int) -> Bool {
  0 <= index < updates.size
    and updates[index].area.overlaps(near)
    and count_drawing_on(near, updates[..index]) < max_candidates
}

spec fn count_drawing_on(area: Area, updates: [Update]) -> Int {
  updates.count(update => update.area.overlaps(area))
}
