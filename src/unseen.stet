// Why a trim may cut a region out of an update. This file is only for proofs, and none of it is
// built.

import ./picture { picture }
import ./region { Region }
import ./update { Update, origin }

// Nothing that's in the region can be seen once the later updates and `newer` have been drawn.
pub spec fn is_unseen(region: Region, later: [Update], newer: Update) -> Bool {
  every x: Int {
    every y: Int {
      newer.hides(x, y)
        or not (picture(later, x, y) is :before(from_x, from_y) and region.has(from_x, from_y))
    }
  }
}

// Ahead of one more update, what it paints over is unseen too, apart from what it reads.
pub proof fn past_one_more(
  region: Region,
  behind: Region,
  updates: [Update],
  at: Int,
  newer: Update,
) {
  require 0 <= at < updates.size and spares(region, updates[at])
  require is_unseen(behind, updates[at + 1..], newer)
  require every x: Int {
    every y: Int {
      if region.has(x, y) { behind.has(x, y) or updates[at].area.has(x, y) }
    }
  }

  claim is_unseen(region, updates[at..], newer)

  later = updates[at + 1..]
  prove every x: Int {
    every y: Int {
      picture(updates[at..], x, y) == match picture(later, x, y) {
        :before(from_x, from_y) => origin(updates[at], from_x, from_y)
        else => picture(later, x, y)
      }
    }
  } by {
    picture.drawing_in_two_parts([updates[at]], later, x, y)
  }
}

pub proof fn past_updates_that_spare_it(
  region: Region,
  updates: [Update],
  from: Int,
  to: Int,
  newer: Update,
) {
  require 0 <= from <= to <= updates.size and is_unseen(region, updates[to..], newer)
  require every at in from..to { spares(region, updates[at]) }

  claim is_unseen(region, updates[from..], newer)

  if from < to {
    past_one_more(region, region, updates, to - 1, newer)
    past_updates_that_spare_it(region, updates, from, to - 1, newer)
  }
}

// Two lists that end alike draw the same picture, if their starts differ only in what's unseen.
pub proof fn changes_dont_show(
  region: Region,
  a: [Update],
  a_end: Int,
  b: [Update],
  b_end: Int,
  newer: Update,
) {
  require 0 <= a_end <= a.size and 0 <= b_end <= b.size and a[a_end..] == b[b_end..]
  require is_unseen(region, a[a_end..], newer)
  require every x: Int {
    every y: Int {
      region.has(x, y) or picture(b[..b_end], x, y) == picture(a[..a_end], x, y)
    }
  }

  claim every x: Int {
    every y: Int { newer.hides(x, y) or picture(b, x, y) == picture(a, x, y) }
  } by {
    picture.drawing_up_to(a, a_end, x, y)
    picture.drawing_up_to(b, b_end, x, y)
  }
}

// Whether the region leaves out all that an update reads.
spec fn spares(region: Region, update: Update) -> Bool {
  if update.source() is some(source) { region.avoids(source) } else { true }
}
