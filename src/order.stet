// Chooses which waiting update to send next.

import ./area { Area }
import ./lineup { Lineup }
import ./update { Update }

// Favors the area near the pointer, without letting it starve the rest of the screen.
pub type Priority {
  pub near: Area? = none,
  max_lead: Size,

  // The bytes that were sent out of turn, less those that have been sent in turn since.
  lead: Size = 0,
}

pub fn Priority.new(max_lead: Size) -> Priority { Priority { max_lead } }

// Returns the index of the update to send, and counts it as sent.
pub fn Priority.next(edit self, waiting: Lineup) -> Size {
  require waiting.size > 0

  claim can_go_first(waiting.updates(), result)
  claim if @near is some(near) and old @lead < @max_lead {
    is_best_for(near, waiting.updates(), result)
  } else {
    result == 0
  }

  index = if @near is some(near) and @lead < @max_lead { choose_next(waiting, near) } else { 0 }
  size = waiting.updates()[index].wire_size()
  @lead = if index > 0 { @lead + size } else { max(@lead - size, 0) }
  index
}

// Call this when nothing is left that was overtaken.
pub fn Priority.reset_lead(edit self) { @lead = 0 }

// Returns the oldest update that draws in `near` and can go first. If all of those have to wait,
// it returns something that the oldest of them is waiting for, and if there are none, the front.
fn choose_next(waiting: Lineup, near: Area) -> Size {
  require waiting.size > 0

  claim can_go_first(waiting.updates(), result) and is_best_for(near, waiting.updates(), result)

  oldest = waiting.find_drawing_on(near, 0) else return 0
  if find_free(waiting, near, oldest) is some(index) { return index }
  var index = oldest
  while find_blocker(waiting, index) is some(blocker) {
    decreases index

    index = blocker
  }

  index
}

// Finds the first update that draws in `near` and can go first. `oldest` is the first candidate.
fn find_free(waiting: Lineup, near: Area, oldest: Size) -> Size? {
  require oldest < waiting.size and waiting.updates()[oldest].area.overlaps(near)

  claim if result is some(found) {
    can_go_first(waiting.updates(), found) and waiting.updates()[found].area.overlaps(near)
  }

  claim every index in oldest..(result else waiting.size) {
    not (waiting.updates()[index].area.overlaps(near) and can_go_first(waiting.updates(), index))
  }

  var blocker = find_blocker(waiting, oldest) else return oldest
  var index = oldest
  loop {
    invariant blocker < index < waiting.size
    invariant every passed in oldest..index + 1 {
      not (waiting.updates()[passed].area.overlaps(near)
        and can_go_first(waiting.updates(), passed))
    }

    decreases waiting.size - index

    index = try waiting.find_drawing_on(near, index + 1)

    // One copy often holds up many updates, so the last blocker is tried before a search.
    if waiting.updates()[blocker].conflicts(waiting.updates()[index]) { continue }
    blocker = find_blocker(waiting, index) else return index
  }
}

// Finds the closest earlier update that this one mustn't overtake.
fn find_blocker(waiting: Lineup, index: Size) -> Size? {
  require index < waiting.size

  claim (result is none) == can_go_first(waiting.updates(), index)
  claim if result is some(found) { found < index }

  waiting.find_last_conflict(waiting.updates()[index], 0, index)
}

pub spec fn can_go_first(updates: [Update], index: Int) -> Bool {
  0 <= index < updates.size
    and every earlier in 0..index { not updates[earlier].conflicts(updates[index]) }
}

// If an update near the pointer can go first, the oldest such update is chosen. If there's no
// update near the pointer at all, the front is.
spec fn is_best_for(near: Area, updates: [Update], chosen: Int) -> Bool {
  0 <= chosen < updates.size
    and (chosen == 0 or any update in updates { update.area.overlaps(near) })
    and every index in 0..updates.size {
      if updates[index].area.overlaps(near) and can_go_first(updates, index) {
        chosen <= index and updates[chosen].area.overlaps(near)
      }
    }
}
