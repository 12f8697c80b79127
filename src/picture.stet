// Laws about the picture that a list of updates draws. This file is only for proofs, and none of it
// is built.

import ./area { Area }
import ./pick { can_go_first }
import ./refresh { Refresh }
import ./screen { Pixel }
import ./update { Origin, Update, draw_alike, origin, origin_after, present }

// Returns the origin of one pixel after the updates have been drawn in order.
pub spec fn picture(updates: [Update], x: Int, y: Int) -> Origin {
  // A copy only reads from a screen, so an `every x: Int` covers the point that this leads back to.
  claim if result is :before(from_x, from_y) {
    (from_x == x and from_y == y) or (0 <= from_x <= 0xffff and 0 <= from_y <= 0xffff)
  }

  last = updates.last() else return :before(x, y)
  match origin(last, x, y) {
    :before(from_x, from_y) => picture(updates[..updates.size - 1], from_x, from_y)
    else => origin(last, x, y)
  }
}

pub proof fn drawing_in_two_parts(first: [Update], second: [Update], x: Int, y: Int) {
  claim picture(first + second, x, y) == match picture(second, x, y) {
    :before(from_x, from_y) => picture(first, from_x, from_y)
    else => picture(second, x, y)
  }

  last = second.last() else return
  if origin(last, x, y) is :before(from_x, from_y) {
    drawing_in_two_parts(first, second[..second.size - 1], from_x, from_y)
  }
}

pub proof fn drawing_up_to(updates: [Update], end: Int, x: Int, y: Int) {
  require 0 <= end <= updates.size

  claim picture(updates, x, y) == match picture(updates[end..], x, y) {
    :before(from_x, from_y) => picture(updates[..end], from_x, from_y)
    else => picture(updates[end..], x, y)
  }
}

// An update can be replaced by its slices around a hole, if nothing later reads what was cut out.
pub proof fn cutting_keeps_the_picture(
  updates: [Update],
  index: Int,
  slices: [Update?; 4],
  hole: Area,
  x: Int,
  y: Int,
) {
  require 0 <= index < updates.size
  require update.is_cut(slices, updates[index], hole)
  require every later in index + 1..updates.size {
    not (updates[later].reads(hole) and updates[later].reads(updates[index].area))
  }

  require not (hole.has(x, y) and updates[index].area.has(x, y))

  claim picture(updates[..index] + present(slices) + updates[index + 1..], x, y)
    == picture(updates, x, y)

  last = updates.size - 1
  if index == last {
    drawing_in_two_parts(updates[..index], present(slices), x, y)
    slices_draw_in_order(slices, x, y)
  } else if origin(updates[last], x, y) is :before(from_x, from_y) {
    cutting_keeps_the_picture(updates[..last], index, slices, hole, from_x, from_y)
  }
}

proof fn slices_draw_in_order(slices: [Update?; 4], x: Int, y: Int) {
  claim picture(present(slices), x, y) == origin_after(slices, x, y)

  unfold present(slices) 5
}

// Sending an update early leaves every pixel of the final picture as it was. Priority.next claims
// that its choice meets this `require`.
pub proof fn going_first_keeps_the_picture(updates: [Update], index: Int, x: Int, y: Int) {
  require can_go_first(updates, index)

  claim picture([updates[index]] + updates[..index] + updates[index + 1..], x, y)
    == picture(updates, x, y)

  last = updates.size - 1
  if index == last {
    overtaking_keeps_the_picture(updates[..index], updates[index], x, y)
    prove updates[..index] + [updates[index]] == updates
  } else if origin(updates[last], x, y) is :before(from_x, from_y) {
    going_first_keeps_the_picture(updates[..last], index, from_x, from_y)
  }
}

// So does sending one piece of a block early, and leaving the slices around it in the block's
// place.
pub proof fn a_piece_can_go_first(
  updates: [Update],
  index: Int,
  piece: Update,
  slices: [Update?; 4],
  x: Int,
  y: Int,
) {
  require 0 <= index < updates.size and updates[index].paint is :block(_)
  require update.is_cut(slices, updates[index], piece.area)
  require every earlier in 0..index { not updates[earlier].conflicts(piece) }
  require piece.paint is :block(_) and every at_x: Int {
    every at_y: Int {
      if piece.area.has(at_x, at_y) {
        origin(piece, at_x, at_y) == origin(updates[index], at_x, at_y)
      }
    }
  }

  claim picture([piece] + updates[..index] + present(slices) + updates[index + 1..], x, y)
    == picture(updates, x, y)

  last = updates.size - 1
  if index == last {
    drawing_in_two_parts([piece] + updates[..index], present(slices), x, y)
    slices_draw_in_order(slices, x, y)
    overtaking_keeps_the_picture(updates[..index], piece, x, y)
  } else if origin(updates[last], x, y) is :before(from_x, from_y) {
    a_piece_can_go_first(updates[..last], index, piece, slices, from_x, from_y)
  }
}

pub proof fn an_undrawn_pixel_stays(updates: [Update], x: Int, y: Int) {
  require every update in updates { not update.area.has(x, y) }

  claim picture(updates, x, y) == Origin.before(x, y)

  if updates.size > 0 { an_undrawn_pixel_stays(updates[..updates.size - 1], x, y) }
}

// If no copy reads from a refresh's waiting tiles, what's there shows nowhere else.
pub proof fn waiting_tiles_stay_in_place(updates: [Update], refresh: Refresh, x: Int, y: Int) {
  require every update in updates { refresh.allows(update) }

  claim if picture(updates, x, y) is :before(from_x, from_y) and refresh.has(from_x, from_y) {
    from_x == x and from_y == y
  }

  last = updates.last() else return
  if origin(last, x, y) is :before(from_x, from_y) {
    waiting_tiles_stay_in_place(updates[..updates.size - 1], refresh, from_x, from_y)
  }
}

// A new update can be put ahead of any that it doesn't conflict with.
pub proof fn inserting_keeps_the_picture(
  updates: [Update],
  index: Int,
  update: Update,
  x: Int,
  y: Int,
) {
  require 0 <= index <= updates.size
  require every later in index..updates.size { not updates[later].conflicts(update) }

  claim picture(updates[..index] + [update] + updates[index..], x, y)
    == picture(updates + [update], x, y)

  overtaking_keeps_the_picture(updates[index..], update, x, y)
  drawing_in_two_parts(updates[..index], [update] + updates[index..], x, y)
  drawing_in_two_parts(updates[..index], updates[index..] + [update], x, y)
}

pub proof fn moving_rows_keeps_the_picture(
  a: [Update],
  a_buffer: [Pixel],
  b: [Update],
  b_buffer: [Pixel],
  x: Int,
  y: Int,
) {
  require a.size == b.size
  require every at in 0..a.size { draw_alike(a[at], a_buffer, b[at], b_buffer) }

  claim picture(a, x, y).resolved(a_buffer) == picture(b, x, y).resolved(b_buffer)

  last = a.last() else return
  if origin(last, x, y) is :before(from_x, from_y) {
    moving_rows_keeps_the_picture(
      a[..a.size - 1],
      a_buffer,
      b[..b.size - 1],
      b_buffer,
      from_x,
      from_y,
    )
  }
}

proof fn overtaking_keeps_the_picture(ahead: [Update], update: Update, x: Int, y: Int) {
  require every other in ahead { not other.conflicts(update) }

  claim picture([update] + ahead, x, y) == picture(ahead + [update], x, y)

  last = ahead.last() else return
  rest = ahead[..ahead.size - 1]

  // It gets ahead one neighbor at a time.
  neighbors_can_swap(rest, last, update, x, y)
  if origin(last, x, y) is :before(from_x, from_y) {
    overtaking_keeps_the_picture(rest, update, from_x, from_y)
  }
}

proof fn neighbors_can_swap(earlier: [Update], a: Update, b: Update, x: Int, y: Int) {
  require not a.conflicts(b)

  claim picture(earlier + [a] + [b], x, y) == picture(earlier + [b] + [a], x, y)
}
