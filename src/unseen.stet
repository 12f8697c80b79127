// Why a trim may cut a region out of an update. This file is only for proofs, and none of it is
// built.

import ./picture { picture }
import ./region { Region }
import ./update { Update, origin }

// Nothing that's in the region can be seen once the later updates and `newer` have been drawn.
pub spec fn is_unseen(region: Region, later: [Update], newer: Update) -> Bool {
  every x: Int {
    every y: Int {
      newer.hides(x, y)
        or not (picture(later, x, y) is :before(from_x, from_y) and region.has(from_x, from_y))
    }
  }
}

// Ahead of one more update, what it paints over is unseen too, apart from what it reads.
pub proof fn past_one_more(
  region: Region,
  behind: Region,
  updates: [Update],
  at: Int,
  newer: Update,
) {
  require 0 <= at < updates.size and reads_none_of(updates[at], region)
  require is_unseen(behind, updates[at + 1..], newer)
  require every x: Int {
    every y: Int {
      if region.has(x, y) { behind.has(x, y) or updates[at].area.has(x, y) }
    }
  }

  claim is_unseen(region, updates[at..], newer)

  later = updates[at + 1..]
  prove every x: Int {
    every y: Int {
      picture(updates[at..], x, y) == match picture(later, x, y) {
        :before(from_x, from_y) => origin(updates[at], from_x, from_y)
        else => picture(later, x, y)
      }
    }
  } by {
    picture.drawing_in_two_parts([updates[at]], later, x, y)
  }
}

pub proof fn past_updates_that_dont_read_it(
  region: Region,
  updates: [Update],
  from: Int,
  to: Int,
  newer: Update,
) {
  require 0 <= from <= to <= updates.size and is_unseen(region, updates[to..], newer)
  require every at in from..to { reads_none_of(updates[at], region) }

  claim is_unseen(region, updates[from..], newer)

  if from < to {
    past_one_more(region, region, updates, to - 1, newer)
    past_updates_that_dont_read_it(region, updates, from, to - 1, newer)
  }
}

// A pixel is unseen if the first update to touch it hides it. `newer` is the one at the end.
pub proof fn past_what_hides_it(
  region: Region,
  known: Region,
  later: [Update],
  at: Int,
  newer: Update,
) {
  require 0 <= at <= later.size and is_unseen(known, later, newer)
  require every x: Int {
    every y: Int {
      if region.has(x, y) and not known.has(x, y) {
        is_untouched(later[..at], x, y) and (later.get(at) else newer).hides(x, y)
      }
    }
  }

  claim is_unseen(region, later, newer)

  prove every x: Int {
    every y: Int {
      newer.hides(x, y)
        or not (picture(later, x, y) is :before(from_x, from_y) and region.has(from_x, from_y))
    }
  } by {
    only_a_read_shows_a_pixel(later, at, x, y)
  }
}

// If a pixel shows one that the first `count` updates leave alone, the next doesn't hide that.
proof fn only_a_read_shows_a_pixel(updates: [Update], count: Int, x: Int, y: Int) {
  require 0 <= count <= updates.size

  claim if picture(updates, x, y) is :before(from_x, from_y)
      and is_untouched(updates[..count], from_x, from_y) {
    if count == updates.size {
      from_x == x and from_y == y
    } else {
      not updates[count].hides(from_x, from_y)
    }
  }

  last = updates.last() else return
  if origin(last, x, y) is :before(from_x, from_y) {
    only_a_read_shows_a_pixel(
      updates[..updates.size - 1],
      min(count, updates.size - 1),
      from_x,
      from_y,
    )
  }
}

pub spec fn is_untouched(updates: [Update], x: Int, y: Int) -> Bool {
  every update in updates { not update.touches_pixel(x, y) }
}

// Two lists that end alike draw the same picture, if their starts differ only in what's unseen.
pub proof fn changes_dont_show(
  region: Region,
  a: [Update],
  a_end: Int,
  b: [Update],
  b_end: Int,
  newer: Update,
) {
  require 0 <= a_end <= a.size and 0 <= b_end <= b.size and a[a_end..] == b[b_end..]
  require is_unseen(region, a[a_end..], newer)
  require every x: Int {
    every y: Int {
      region.has(x, y) or picture(b[..b_end], x, y) == picture(a[..a_end], x, y)
    }
  }

  claim every x: Int {
    every y: Int { newer.hides(x, y) or picture(b, x, y) == picture(a, x, y) }
  } by {
    picture.drawing_up_to(a, a_end, x, y)
    picture.drawing_up_to(b, b_end, x, y)
  }
}

spec fn reads_none_of(update: Update, region: Region) -> Bool {
  if update.source() is some(source) { region.avoids(source) } else { true }
}
