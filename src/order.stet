// Chooses which waiting update to send next.

import ./area { Area }
import ./background { Background, has_free_outside }
import ./backlog { Backlog }
import ./choice { Choice, is_allowed }
import ./pick { count_drawing_on }
import ./pointer { Pointer, favors }
import ./relief { Relief }
import ./round { Round, is_due }
import ./sweep { Sweep }
import ./turns { serves }
import ./update { Serial, Update }
import ./wire

// Gives each part of the screen its turn. It favors the area near the pointer, and then what's
// outside the background, without letting either starve the rest.
pub type Priority {
  pub pointer: Pointer,
  pub background: Background,
  pub relief: Relief = :no_refresh,
  pub readonly round: Round,
  pub readonly sweep: Sweep,
}

pub fn Priority.new(backlog: Backlog, pointer_head_start: Size) -> Priority {
  capacity = backlog.lineup.capacity()
  Priority {
    pointer: Pointer(pointer_head_start, backlog),
    background: Background(capacity),
    round: Round(capacity, bytes_per_round(backlog)),
    sweep: Sweep(),
  }
}

// A round has time for a full backlog and a whole screen of newer pixels, and as much again for
// what's overdue. README.md's bound on how long a pixel can be out of date follows from this.
fn bytes_per_round(backlog: Backlog) -> Size {
  refresh_size = wire.size_with_pixels(backlog.refresh.screen)
  in_pieces = backlog.refresh.grid.size_in_pieces(backlog.refresh.screen)
  both = backlog.max_bytes + refresh_size
  proof mul_monotonic(in_pieces, 5 * refresh_size, both)
  with_headers = i128(both) * in_pieces / refresh_size
  proof quotient_bound(both * in_pieces, refresh_size, 5 * both + 1)
  2 * Size(with_headers)
}

// Returns what to send, and counts it as sent.
pub fn Priority.next(edit self, backlog: Backlog) -> Choice {
  spec waiting = backlog.lineup

  proved require not backlog.is_empty() or backlog.refresh.is_due()
  proved require waiting.capacity() <= min(@round.capacity(), @background.capacity())

  claim is_allowed(result, backlog)
  claim if @pointer.near is some(near) and (old @pointer).has_credit() {
    favors(near, backlog, result)
  }

  // While the rest has some of its head start, nothing inside the background goes before one of the
  // 16 oldest outside that can go first, except for a refresh or the pointer's area.
  claim if @background.area is some(background)
      and (old @background).has_credit()
      and has_free_outside(background, backlog)
      and not backlog.refresh.is_due()
      and not (@pointer.near is some(near)
        and (old @pointer).has_credit()
        and count_drawing_on(near, waiting.updates()) > 0) {
    not background.contains(result.outline(backlog).area)
  }

  claim @round.capacity() == (old @round).capacity()
  claim @background.capacity() == (old @background).capacity()
  claim if (old @sweep).tile is none and not backlog.refresh.is_due() { @sweep.tile is none }

  // A round gives a turn to every update that's waiting when it begins, and no pixel loses its
  // turn, unless a refresh takes over.
  claim if (old @sweep).tile is none and not backlog.refresh.is_due() {
    every x: Int {
      every y: Int {
        every serial: Serial {
          if is_due(old @round, waiting.updates(), x, y, serial) {
            @round.turns.owes(x, y, serial) or serves(result.outline(backlog), x, y, serial)
          }
        }
      }
    }
  }

  turn = @find_turn(backlog)
  favored = if @pointer.has_credit() { @pointer.near } else { none }

  // The background gives up its turn, and one that's outside lets a straggler go first, unless the
  // pointer's area has something waiting.
  area = turn.outline(backlog).area
  is_refreshing = backlog.refresh.is_due()
  gives_way = not is_refreshing and @background.gives_way(area, backlog.lineup)
  is_outside =
    not is_refreshing and @background.area is some(background) and not background.contains(area)
  is_overruled = (gives_way or is_outside)
    and favored is some(near)
    and backlog.lineup.find_drawing_on(near, 0) is not none
  other = if is_overruled {
    none
  } else if gives_way {
    @background.find_other(backlog, @round.hold.round_serial)
  } else if is_outside and turn is :queued(pick) {
    @background.find_ahead_of(pick, backlog)
  } else {
    none
  }

  chosen: Choice = if other is some(pick) {
    :queued(pick)
  } else if favored is some(near) {
    @pointer.choose_next(backlog, near, turn)
  } else {
    turn
  }

  update = chosen.outline(backlog)
  @round.mark_sent(update)
  @background.mark_sent(update)
  bytes = update.wire_size()
  if chosen is :tile(_) { @relief.count_tile(bytes) }
  if chosen == turn {
    @round.spend(bytes)
    if @background.contains(update.area) { @background.count_turn(bytes) }
  } else if other is not none {
    @round.spend_ahead(bytes)
    if gives_way { @background.count_overtaking(update, @round.hold) }
  }

  // The pointer also overtakes by keeping a turn that the background would have given up.
  is_lead = (gives_way and is_overruled) or (chosen != turn and other is none)
  if is_lead { @pointer.count_overtaking(bytes) } else { @pointer.count_other(bytes) }

  chosen
}

// Finds whose turn it is. A refresh sweeps the screen, and otherwise sending goes in rounds.
fn Priority.find_turn(edit self, backlog: Backlog) -> Choice {
  proved require not backlog.is_empty() or backlog.refresh.is_due()
  proved require backlog.lineup.capacity() <= @round.capacity()

  claim is_allowed(result, backlog) and @round.capacity() == (old @round).capacity()
  claim if (old @sweep).tile is none and not backlog.refresh.is_due() {
    @sweep.tile is none and every x: Int {
      every y: Int {
        every serial: Serial {
          if is_due(old @round, backlog.lineup.updates(), x, y, serial) {
            @round.turns.owes(x, y, serial)
          }
        }
      }
    }
  }

  // The last resort waits for nothing.
  if not @sweep.is_last_resort and @relief.make_room(backlog) is some(pick) { return :queued(pick) }
  @sweep.next_choice(edit @round, backlog)
    else :queued(@round.go_on_or_begin(backlog.lineup, backlog.refresh.grid))
}

pub fn Priority.count_draw(edit self, drawn: Area) -> Serial {
  serial = @round.count_draw()
  @background.count_draw(drawn, serial)
  serial
}

// Call this when a refresh replaces the backlog. After a late round, it's the last resort.
pub fn Priority.count_refresh(edit self, is_asked_for: Bool) {
  @pointer.count_refresh()
  @relief.count_refresh(is_asked_for)
  @background.count_refresh()
  if @round.is_late() {
    @round.start_over()
    @sweep.make_last_resort()
  }
}

// Call this when nothing is left that was overtaken.
pub fn Priority.start_over(edit self) {
  @pointer.start_over()
  @background.start_over()
  @relief = :no_refresh
  @round.start_over()
  @sweep = Sweep()
}
