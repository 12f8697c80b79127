// Which covered copies stay queued. A copy has to wait for what it reads, so if draws always
// trimmed them, a busy area would lose each one before it was sent.

import ./area { Area }
import ./refresh { Refresh }
import ./update { Serial, Update }

// An area around the turns that were still held up at the end of a round.
pub data Overdue {
  area: Area,

  // That of the newest update that was waiting then.
  serial: Serial,

  // How many more bytes can be sent before waiting has cost more than the area's pixels would.
  patience: Size,
}

// `round_serial` is that of the newest update that was waiting when the round began.
pub data Hold { round_serial: Serial = 0, overdue: Overdue? = none }

// Whether an update is a copy that an overdue area is waiting for.
pub fn Hold.keeps_overdue(self, update: Update) -> Bool {
  update.paint is :copy_from(_)
    and @overdue is some(overdue)
    and overdue.patience > 0
    and update.serial <= overdue.serial
    and update.area.overlaps(overdue.area)
}

// Whether such a copy stays under `newer`, which may be the next copy, or clear the way for that.
// Anything else may be a key, which mustn't wait for what it covers.
pub fn Hold.keeps_overdue_under(self, older: Update, newer: Update, refresh: Refresh) -> Bool {
  @keeps_overdue(older)
    and (newer.paint is :copy_from(_)
      or (newer.area.contains(older.area) and not refresh.is_within_piece_size(newer.area)))
}

// Whether `newer` is a scroll that leaves `older` whole, as it does the copies from before this
// round.
pub fn Hold.keeps_under_scroll(self, older: Update, newer: Update) -> Bool {
  older.paint is :copy_from(_) and newer.is_scroll() and older.serial <= @round_serial
}

// Returns the overdue area once its patience has run out. From then on, it gets pixels in place of
// copies.
pub fn Hold.starved(self) -> Area? {
  if @overdue is some(overdue) and overdue.patience == 0 { overdue.area } else { none }
}
