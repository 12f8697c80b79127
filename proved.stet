// Laws about the picture that a list of updates draws. This file is only here for its proofs.

import ./src/order { can_go_first }
import ./src/update { Origin, Update, origin }

// Returns the origin of one pixel after the updates have been drawn in order.
pub spec fn picture(updates: [Update], x: Int, y: Int) -> Origin {
  last = updates.last() else return :before(x, y)
  match origin(last, x, y) {
    :before(from_x, from_y) => picture(updates[..updates.size - 1], from_x, from_y)
    else => origin(last, x, y)
  }
}

// Sending an update early leaves every pixel of the final picture as it was. Priority.next claims
// that its choice meets this `require`.
pub proof fn going_first_keeps_the_picture(updates: [Update], index: Int, x: Int, y: Int) {
  require can_go_first(updates, index)

  claim picture([updates[index]] + updates[..index] + updates[index + 1..], x, y)
    == picture(updates, x, y)

  last = updates.size - 1
  if index == last {
    overtaking_keeps_the_picture(updates[..index], updates[index], x, y)
    prove updates[..index] + [updates[index]] == updates
  } else if origin(updates[last], x, y) is :before(from_x, from_y) {
    going_first_keeps_the_picture(updates[..last], index, from_x, from_y)
  }
}

proof fn overtaking_keeps_the_picture(ahead: [Update], update: Update, x: Int, y: Int) {
  require every other in ahead { not other.conflicts(update) }

  claim picture([update] + ahead, x, y) == picture(ahead + [update], x, y)

  last = ahead.last() else return
  rest = ahead[..ahead.size - 1]
  neighbors_can_swap(rest, last, update, x, y)
  if origin(last, x, y) is :before(from_x, from_y) {
    overtaking_keeps_the_picture(rest, update, from_x, from_y)
  }
}

proof fn neighbors_can_swap(earlier: [Update], a: Update, b: Update, x: Int, y: Int) {
  require not a.conflicts(b)

  claim picture(earlier + [a] + [b], x, y) == picture(earlier + [b] + [a], x, y)
}
