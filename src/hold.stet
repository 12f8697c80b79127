// Which covered copies stay queued. A copy has to wait for what it reads, so if draws always
// trimmed them, a busy area would lose each one before it was sent.

import ./update { Serial, Update }

// `round_serial` is that of the newest update that was waiting when the round began.
pub data Hold { round_serial: Serial = 0 }

// Whether `newer` leaves `older` whole. A scroll does so for the copies from before this round.
pub fn Hold.spares(self, older: Update, newer: Update) -> Bool {
  older.paint is :copy_from(_) and newer.reads(newer.area) and older.serial <= @round_serial
}
