// Chooses which waiting update to send next.

import ./area { Area }
import ./update { Update }

// Favors the area near the pointer, without letting it starve the rest of the screen.
pub type Priority {
  pub near: Area? = none,
  max_lead: Size,

  // The bytes that were sent out of turn, less those that have been sent in turn since.
  lead: Size = 0,
}

pub fn Priority.new(max_lead: Size) -> Priority { Priority { max_lead } }

// Returns the index of the update to send, and counts it as sent.
pub fn Priority.next(edit self, updates: [Update]) -> Size {
  require updates.size > 0

  claim can_go_first(updates, result)
  claim if @near is some(near) and old @lead < @max_lead {
    is_best_for(near, updates, result)
  } else {
    result == 0
  }

  index = if @near is some(near) and @lead < @max_lead { choose_next(updates, near) } else { 0 }
  size = updates[index].wire_size()
  @lead = if index > 0 { @lead + size } else { max(@lead - size, 0) }
  index
}

// Call this when nothing is left that was overtaken.
pub fn Priority.reset_lead(edit self) { @lead = 0 }

// Returns the oldest update that draws in `near` and can go first. If all of those have to wait,
// it returns something that the oldest of them is waiting for, and if there are none, the front.
fn choose_next(updates: [Update], near: Area) -> Size {
  if find_free(updates, near) is some(index) { return index }
  var index: Size = updates.find_where(update => update.area.overlaps(near)) else return 0
  while find_blocker(updates, index) is some(blocker) { index = blocker }
  index
}

fn find_free(updates: [Update], near: Area) -> Size? {
  // One copy often holds up many updates, so the last blocker is tried before a search.
  var suspect: Size = 0
  for index, update in updates {
    if not update.area.overlaps(near) { continue }
    if suspect < index and updates[suspect].conflicts(update) { continue }
    suspect = find_blocker(updates, index) else return index
  }

  none
}

// Finds the closest earlier update that this one mustn't overtake.
fn find_blocker(updates: [Update], index: Size) -> Size? {
  update = updates[index]
  updates[..index].find_last_where(earlier => earlier.conflicts(update))
}

spec fn can_go_first(updates: [Update], index: Int) -> Bool {
  0 <= index < updates.size
    and every earlier in 0..index { not updates[earlier].conflicts(updates[index]) }
}

// If an update near the pointer can go first, the oldest such update is chosen. If there's no
// update near the pointer at all, the front is.
spec fn is_best_for(near: Area, updates: [Update], chosen: Int) -> Bool {
  0 <= chosen < updates.size
    and (chosen == 0 or any update in updates { update.area.overlaps(near) })
    and every index in 0..updates.size {
      if updates[index].area.overlaps(near) and can_go_first(updates, index) {
        chosen <= index and updates[chosen].area.overlaps(near)
      }
    }
}
