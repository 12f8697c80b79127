// Helps a refresh in pieces to end while the screen scrolls. A copy that reads from a waiting tile
// is queued as pixels, and the backlog waits for the refresh, so each refresh could cause the next.

import ./backlog { Backlog }
import ./pick { Pick, can_send }

pub data Relief {
  // Whether there's been a refresh since the queue last drained.
  has_refreshed: Bool = false,

  // Whether a draw has made another due since then. If so, such copies are queued in parts.
  is_needed: Bool = false,

  // How many bytes the backlog may send ahead of the tiles, once a copy has been queued in parts.
  credit: Int? = none,
}

pub fn Relief.count_refresh(edit self, is_asked_for: Bool) {
  if @has_refreshed and not is_asked_for { @is_needed = true }
  @has_refreshed = true
}

pub fn Relief.count_parts(edit self) { @credit = @credit else 0 }

// The backlog earns what the tiles send, so they keep half of the link.
pub fn Relief.count_tile(edit self, bytes: Size, backlog: Backlog) {
  if @credit is some(credit) { @credit = min(credit, backlog.max_bytes) + bytes }
}

// Gives the oldest update a turn during a refresh, if the backlog is more than half full.
pub fn Relief.make_room(edit self, backlog: Backlog) -> Pick? {
  claim if result is some(found) {
    backlog.refresh.is_due() and can_send(backlog.lineup, backlog.refresh.grid, found)
  }

  credit = try @credit
  if credit <= 0 or not backlog.refresh.is_due() or not backlog.is_over_half_full() { return none }
  oldest = pick.oldest(backlog.lineup, backlog.refresh.grid)
  @credit = credit - oldest.outline(backlog.lineup).wire_size()
  oldest
}
