// The turns of a refresh that goes in pieces. It takes the place of a round, and gives each tile a
// turn, row by row. Another refresh doesn't start it over, or the last tiles might never be sent.

import ./backlog { Backlog }
import ./choice { Choice, is_allowed }
import ./round { Round }
import ./update { Serial }

pub type Sweep {
  // The tile whose turn it is, if a sweep is under way. The round has that one turn.
  pub readonly tile: Size? = none,

  // That of the newest draw when the sweep began.
  serial: Serial = 0,

  // Whether it's the last resort, which sends every tile from the source and waits for nothing.
  pub readonly is_last_resort: Bool = false,
}

pub fn Sweep.new() -> Sweep { Sweep {} }

// Makes the refresh that's due the last resort, with a sweep of its own.
pub fn Sweep.make_last_resort(edit self) {
  if not @is_last_resort { self = Sweep { is_last_resort: true } }
}

// Returns none if no sweep is under way and no refresh is due.
pub fn Sweep.next_choice(edit self, edit round: Round, backlog: Backlog) -> Choice? {
  proved require round.capacity() > 0

  claim if result is some(turn) { is_allowed(turn, backlog) } else { not backlog.refresh.is_due() }
  claim round.capacity() == (old round).capacity()
  claim if (old self).tile is none and not backlog.refresh.is_due() {
    result is none and @tile is none and identical(round, old round)
  }

  if @tile is some(tile) and @go_on(tile, edit round, backlog) is some(turn) { return turn }
  if not backlog.refresh.is_due() { return none }
  @serial = round.last_serial
  round.begin_with(backlog.refresh.area_of(0), @serial)
  @go_on(0, edit round, backlog)
}

// Returns none at the end of the screen.
fn Sweep.go_on(edit self, first: Size, edit round: Round, backlog: Backlog) -> Choice? {
  proved require round.capacity() > 0

  claim if result is some(turn) { is_allowed(turn, backlog) }
  claim if result is none and not (old round).is_over() {
    every tile in first..backlog.refresh.is_waiting.size { not backlog.refresh.is_waiting[tile] }
  }

  claim round.capacity() == (old round).capacity()

  refresh = backlog.refresh
  for tile in first..refresh.is_waiting.size {
    invariant if not (old round).is_over() {
      (tile > first or not round.is_over())
        and every passed in first..tile { not refresh.is_waiting[passed] }
    }

    @tile = tile
    if tile > first { round.begin_with(refresh.area_of(tile), @serial) }
    if round.is_over() { continue }
    if refresh.is_waiting[tile] { return :tile(tile) }
    if @is_last_resort { continue }

    // A draw that dropped the tile has to be sent now, since the next refresh would replace it.
    if round.next_pick(backlog.lineup, refresh.grid) is some(pick) { return :queued(pick) }
  }

  self = Sweep()
  round.renew()
  none
}
