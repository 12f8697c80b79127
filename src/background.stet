// The part of the screen that gives way. When its turn comes, this finds something else to send.

import ./area { Area }
import ./backlog { Backlog }
import ./grid { Grid }
import ./lineup { Lineup }
import ./pick { Pick, can_send, find_free }
import ./wire

pub type Background {
  pub readonly area: Area? = none,

  // How many more bytes may move ahead before the background gets its turn. It's cut down to the
  // head start as it's used, since that depends on the area.
  credit: Int = Int.max_value(),
}

pub fn Background.new() -> Background { Background {} }
pub fn Background.move_to(edit self, area: Area?) { @area = area }

// Call this when nothing is waiting.
pub fn Background.start_over(edit self) { @credit = Int.max_value() }

pub fn Background.contains(self, drawn: Area) -> Bool {
  @area is some(area) and area.contains(drawn)
}

// Whether what draws on an area has to let others go first.
pub fn Background.gives_way(self, drawn: Area) -> Bool { @contains(drawn) and @credit > 0 }

// Counts bytes that the background sent in its turn.
pub fn Background.count_turn(edit self, bytes: Size, backlog: Backlog) {
  @credit = min(@credit, @head_start(backlog)) + bytes
}

// Counts bytes that moved ahead of it.
pub fn Background.count_overtaking(edit self, bytes: Size, backlog: Backlog) {
  proved require @credit > 0

  @credit = min(@credit, @head_start(backlog)) - bytes
}

// It's enough for one picture of all that's outside. With that, a round still has time to share the
// link for the whole background.
fn Background.head_start(self, backlog: Backlog) -> Int {
  inside = @area?.pixel_count() else 0
  min(wire.size_with_pixels(backlog.refresh.screen) - wire.pixel_size * inside, backlog.max_bytes)
}

// Finds what should go ahead of the background.
pub fn Background.find_other(self, backlog: Backlog) -> Pick? {
  claim if result is some(found) { can_send(backlog.lineup, backlog.refresh.grid, found) }

  find_free_outside(backlog.lineup, backlog.refresh.grid, backlog.refresh.screen, try @area)
}

// Finds the oldest candidate that can go first, and draws on an area outside a hole.
fn find_free_outside(waiting: Lineup, grid: Grid, area: Area, hole: Area) -> Pick? {
  claim if result is some(found) {
    can_send(waiting, grid, found) and not hole.contains(found.area)
  }

  var oldest: Pick? = none
  for side in area.without(hole) {
    free = find_free(waiting, grid, side else continue) else continue
    if free.index < (oldest?.index else waiting.size) { oldest = free }
  }

  oldest
}
