// The part of the screen that gives way. When its turn comes, this finds something else to send.

import ./area { Area }
import ./backlog { Backlog }
import ./grid { Grid }
import ./lineup { Lineup }
import ./pick { Pick, can_send, find_free }

pub type Background { pub readonly area: Area? = none }

pub fn Background.new() -> Background { Background {} }
pub fn Background.move_to(edit self, area: Area?) { @area = area }

// Whether what draws on an area has to let others go first.
pub fn Background.gives_way(self, drawn: Area) -> Bool {
  @area is some(area) and area.contains(drawn)
}

// Finds what should go ahead of the background.
pub fn Background.find_other(self, backlog: Backlog) -> Pick? {
  claim if result is some(found) { can_send(backlog.lineup, backlog.refresh.grid, found) }

  find_free_outside(backlog.lineup, backlog.refresh.grid, backlog.refresh.screen, try @area)
}

// Finds the oldest candidate that can go first, and draws on an area outside a hole.
fn find_free_outside(waiting: Lineup, grid: Grid, area: Area, hole: Area) -> Pick? {
  claim if result is some(found) {
    can_send(waiting, grid, found) and not hole.contains(found.area)
  }

  var oldest: Pick? = none
  for side in area.without(hole) {
    free = find_free(waiting, grid, side else continue) else continue
    if free.index < (oldest?.index else waiting.size) { oldest = free }
  }

  oldest
}
