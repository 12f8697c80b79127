// Helps a refresh in pieces to end while the screen scrolls. A copy that reads from a waiting tile
// is queued as pixels, and the backlog waits for the refresh, so each refresh could cause the next.

import ./backlog { Backlog }
import ./pick { Pick, can_send }
import ./share { Share }

// How far things have got since the queue last drained.
pub type Relief =
  | no_refresh
  | one_refresh

  // A draw has made another refresh due, so such copies are to be queued in parts.
  | needed

  // One has been, so the backlog may also go ahead of the tiles.
  | sharing(Share)

pub fn Relief.is_needed(self) -> Bool { self is :needed | :sharing(_) }

pub fn Relief.count_refresh(edit self, is_asked_for: Bool) {
  if self is :no_refresh {
    self = :one_refresh
  } else if self is :one_refresh and not is_asked_for {
    self = :needed
  }
}

// The backlog has to earn all of its credit, and can save up as much as it holds.
pub fn Relief.count_copy_in_parts(edit self, backlog: Backlog) {
  if self is :sharing(_) { return }
  var share = Share(backlog.max_bytes)
  share.forfeit_all()
  self = :sharing(share)
}

pub fn Relief.count_tile(edit self, bytes: Size) {
  if edit self is :sharing(share) { share.earn(bytes) }
}

// Gives the oldest update a turn during a refresh, if the backlog is more than half full.
pub fn Relief.make_room(edit self, backlog: Backlog) -> Pick? {
  claim if result is some(found) {
    backlog.refresh.is_due() and can_send(backlog.lineup, backlog.refresh.grid, found)
  }

  if edit self is :sharing(share)
      and share.may_move_ahead()
      and backlog.refresh.is_due()
      and backlog.is_over_half_full() {
    oldest = pick.oldest(backlog.lineup, backlog.refresh.grid)
    share.spend(oldest.outline(backlog.lineup).wire_size())
    return oldest
  }

  none
}
