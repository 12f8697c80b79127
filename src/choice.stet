// What to send next: a tile of the refresh, or something that's queued.

import ./backlog { Backlog }
import ./pick { Pick, can_send }
import ./update { Rows, Serial, Update }

pub type Choice = tile(Size) | queued(Pick)

// Returns an update that draws where a choice does, takes as many bytes, and is as new.
pub fn Choice.outline(self, backlog: Backlog) -> Update {
  proved require is_allowed(self, backlog)

  match self {
    :tile(tile) => {
      Update {
        area: backlog.refresh.area_of(tile),
        paint: :block(Rows { start: 0, stride: 0 }),
        serial: Serial.max_value(),
      }
    }
    :queued(pick) => pick.outline(backlog.lineup)
  }
}

// Whether a choice can be sent now.
pub spec fn is_allowed(choice: Choice, backlog: Backlog) -> Bool {
  match choice {
    :tile(tile) => tile < backlog.refresh.is_waiting.size and backlog.refresh.is_waiting[tile]
    :queued(pick) => can_send(backlog.lineup, backlog.refresh.grid, pick)
  }
}
