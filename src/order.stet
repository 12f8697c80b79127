// Chooses which waiting update to send next.

import ./area { Area }
import ./update { Update }

// Returns the oldest update that draws in `near` and can go first. If all of those have to wait,
// it returns something that the oldest of them is waiting for, and if there are none, the front.
pub fn choose_next(updates: [Update], near: Area) -> Size {
  require updates.size > 0

  claim result < updates.size and can_go_first(updates, result)
  claim every index in 0..updates.size {
    if updates[index].area.overlaps(near) and can_go_first(updates, index) {
      result <= index and updates[result].area.overlaps(near)
    }
  }

  claim if updates.all(update => not update.area.overlaps(near)) { result == 0 }

  if find_free(updates, near) is some(index) { return index }
  var index: Size = updates.find_where(update => update.area.overlaps(near)) else return 0
  while find_blocker(updates, index) is some(blocker) { index = blocker }
  index
}

fn find_free(updates: [Update], near: Area) -> Size? {
  // One copy often holds up many updates, so the last blocker is tried before a search.
  var suspect: Size = 0
  for index, update in updates {
    if not update.area.overlaps(near) { continue }
    if suspect < index and updates[suspect].conflicts(update) { continue }
    suspect = find_blocker(updates, index) else return index
  }

  none
}

// Finds the closest earlier update that this one mustn't overtake.
fn find_blocker(updates: [Update], index: Size) -> Size? {
  update = updates[index]
  updates[..index].find_last_where(earlier => earlier.conflicts(update))
}

pub spec fn can_go_first(updates: [Update], index: Int) -> Bool {
  0 <= index < updates.size
    and every earlier in 0..index { not updates[earlier].conflicts(updates[index]) }
}
