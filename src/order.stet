// Chooses which waiting update to send next.

import ./area { Area }
import ./background { Background, has_free_outside }
import ./backlog { Backlog }
import ./pick { can_send, count_drawing_on, find_first_step, is_free }
import ./region { Region }
import ./relief { Relief }
import ./round { Round, is_due }
import ./search { Search }
import ./share { Share }
import ./sweep { Choice, Sweep, is_allowed }
import ./turns { serves }
import ./update { Serial, Update }

// Gives each part of the screen its turn. It favors the area near the pointer, and then what's
// outside the background, without letting either starve the rest.
pub type Priority {
  pub near: Area? = none,
  pub background: Background,
  pub relief: Relief = :no_refresh,
  pub readonly round: Round,
  pub readonly sweep: Sweep,
  pointer_share: Share,

  // What's left of the pointer's area, as its pieces take turns.
  unserved: Region,
  pub readonly search: Search,

  // An area that has no tile of the refresh left, which saves searching it for every piece.
  refreshed: Area? = none,
}

pub fn Priority.new(
  head_start: Size,
  take round: Round,
  take background: Background,
  take search: Search,
) -> Priority {
  Priority {
    background,
    round,
    sweep: Sweep(),
    pointer_share: Share(head_start),
    unserved: Region(),
    search,
  }
}

// Returns what to send, and counts it as sent.
pub fn Priority.next(edit self, backlog: Backlog) -> Choice {
  spec waiting = backlog.lineup

  proved require not backlog.is_empty() or backlog.refresh.is_due()
  proved require waiting.capacity() <= min(@round.capacity(), @background.capacity())

  claim is_allowed(result, backlog)
  claim if @near is some(near) and (old @pointer_share).has_credit() {
    favors(near, backlog, result)
  }

  // While the rest has some of its head start, nothing inside the background goes before one of the
  // 16 oldest outside that can go first, except for a refresh or the pointer's area.
  claim if @background.area is some(background)
      and (old @background).has_credit()
      and has_free_outside(background, backlog)
      and not backlog.refresh.is_due()
      and not (@near is some(near)
        and (old @pointer_share).has_credit()
        and count_drawing_on(near, waiting.updates()) > 0) {
    not background.contains(result.outline(backlog).area)
  }

  claim @round.capacity() == (old @round).capacity()
  claim @background.capacity() == (old @background).capacity()
  claim if (old @sweep).tile is none and not backlog.refresh.is_due() { @sweep.tile is none }

  // A round gives a turn to every update that's waiting when it begins, and no pixel loses its
  // turn, unless a refresh takes over.
  claim if (old @sweep).tile is none and not backlog.refresh.is_due() {
    every x: Int {
      every y: Int {
        every serial: Serial {
          if is_due(old @round, waiting.updates(), x, y, serial) {
            @round.turns.owes(x, y, serial) or serves(result.outline(backlog), x, y, serial)
          }
        }
      }
    }
  }

  turn = @find_turn(backlog)
  favored = if @pointer_share.has_credit() { @near } else { none }

  // The background gives up its turn, and one that's outside lets a straggler go first, unless the
  // pointer's area has something waiting.
  area = turn.outline(backlog).area
  is_refreshing = backlog.refresh.is_due()
  gives_way = not is_refreshing and @background.gives_way(area, backlog.lineup)
  is_outside =
    not is_refreshing and @background.area is some(background) and not background.contains(area)
  is_overruled = (gives_way or is_outside)
    and favored is some(near)
    and backlog.lineup.find_drawing_on(near, 0) is not none
  other = if is_overruled {
    none
  } else if gives_way {
    @background.find_other(backlog, @round.hold.round_serial)
  } else if is_outside and turn is :queued(pick) {
    @background.find_ahead_of(pick, backlog)
  } else {
    none
  }

  chosen: Choice = if other is some(pick) {
    :queued(pick)
  } else if favored is some(near) {
    @choose_next(backlog, near, turn)
  } else {
    turn
  }

  update = chosen.outline(backlog)
  @round.mark_sent(update)
  @background.mark_sent(update)
  bytes = update.wire_size()
  if chosen is :tile(_) { @relief.count_tile(bytes) }
  if chosen == turn {
    @round.spend(bytes)
    if @background.contains(update.area) { @background.count_turn(bytes) }
  } else if other is not none {
    @round.spend_ahead(bytes)
    if gives_way { @background.count_overtaking(update, @round.hold) }
  }

  // The pointer also overtakes by keeping a turn that the background would have given up.
  is_lead = (gives_way and is_overruled) or (chosen != turn and other is none)
  if is_lead {
    @pointer_share.spend(bytes)
  } else {
    @pointer_share.earn(bytes)
    @pointer_share.forfeit_extra()
  }

  chosen
}

// Finds whose turn it is. A refresh sweeps the screen, and otherwise sending goes in rounds.
fn Priority.find_turn(edit self, backlog: Backlog) -> Choice {
  proved require not backlog.is_empty() or backlog.refresh.is_due()
  proved require backlog.lineup.capacity() <= @round.capacity()

  claim is_allowed(result, backlog) and @round.capacity() == (old @round).capacity()
  claim if (old @sweep).tile is none and not backlog.refresh.is_due() {
    @sweep.tile is none and every x: Int {
      every y: Int {
        every serial: Serial {
          if is_due(old @round, backlog.lineup.updates(), x, y, serial) {
            @round.turns.owes(x, y, serial)
          }
        }
      }
    }
  }

  // The last resort waits for nothing.
  if not @sweep.is_last_resort and @relief.make_room(backlog) is some(pick) { return :queued(pick) }
  @sweep.next_choice(edit @round, backlog)
    else :queued(@round.go_on_or_begin(backlog.lineup, backlog.refresh.grid))
}

pub fn Priority.count_draw(edit self, drawn: Area) -> Serial {
  serial = @round.count_draw()
  @background.count_draw(drawn, serial)
  serial
}

// Call this when a refresh replaces the backlog. After a late round, it's the last resort.
pub fn Priority.count_refresh(edit self, is_asked_for: Bool) {
  @refreshed = none
  @relief.count_refresh(is_asked_for)
  @background.count_refresh()
  if @round.is_late() {
    @round.start_over()
    @sweep.make_last_resort()
  }
}

// Call this when nothing is left that was overtaken.
pub fn Priority.start_over(edit self) {
  @pointer_share.renew()
  @unserved.clear()
  @background.start_over()
  @relief = :no_refresh
  @round.start_over()
  @sweep = Sweep()
}

// Returns `turn` if that's near the pointer, or nothing is. Otherwise it returns the oldest
// update there that can go first, or a tile of the refresh. If there's neither, it returns
// something that the oldest is waiting for.
fn Priority.choose_next(edit self, backlog: Backlog, near: Area, turn: Choice) -> Choice {
  spec updates = backlog.lineup.updates()

  proved require is_allowed(turn, backlog)

  claim is_allowed(result, backlog) and favors(near, backlog, result)
  claim if turn.outline(backlog).area.overlaps(near)
      or (count_drawing_on(near, updates) == 0 and not backlog.refresh.is_due()) {
    result == turn
  } else if result is :queued(pick)
      and every update in updates { not backlog.refresh.grid.cuts(update) } {
    every older in 0..pick.index {
      not (updates[older].area.overlaps(near)
        and is_free(backlog.lineup, backlog.refresh.grid, older))
    }
  }

  if turn.outline(backlog).area.overlaps(near) { return turn }
  (waiting, grid) = (backlog.lineup, backlog.refresh.grid)
  oldest = waiting.find_drawing_on(near, 0)
  if oldest is none and not backlog.refresh.is_due() { return turn }
  free = @search.find_free(waiting, grid, near)
  if free is some(pick) and not grid.cuts(waiting.updates()[pick.index]) { return :queued(pick) }

  // Pieces take turns, or the first few of each frame would be all that a video ever showed.
  if find_unserved(backlog, near, edit @unserved, edit @search) is some(next) { return next }
  first = free.map(pick => Choice.queued(pick)) else @find_tile(backlog, near)
  if first is some(piece) {
    @unserved.reset(near)
    @unserved.remove(piece.outline(backlog).area)
    return piece
  }

  if oldest is some(index) { :queued(find_first_step(waiting, grid, index, near)) } else { turn }
}

fn Priority.find_tile(edit self, backlog: Backlog, near: Area) -> Choice? {
  claim if result is some(found) {
    found is :tile(_) and is_allowed(found, backlog) and found.outline(backlog).area.overlaps(near)
  }

  if @refreshed == near { return none }
  if backlog.refresh.find_in(near) is some(tile) { return :tile(tile) }
  @refreshed = near
  none
}

// Finds what can go first in the next part of the pointer's area that hasn't had its turn.
fn find_unserved(
  backlog: Backlog,
  near: Area,
  edit unserved: Region,
  edit search: Search,
) -> Choice? {
  claim if result is some(found) {
    is_allowed(found, backlog) and found.outline(backlog).area.overlaps(near)
  }

  for _ in 0..unserved.areas().size {
    area = try unserved.areas().min_by(area => (area.top, area.left))
    if area.overlap_with(near) is some(part)
        and find_any(backlog, part, edit search) is some(found) {
      unserved.remove(found.outline(backlog).area)
      return found
    }

    unserved.remove(area)
  }

  none
}

fn find_any(backlog: Backlog, area: Area, edit search: Search) -> Choice? {
  claim if result is some(found) {
    is_allowed(found, backlog) and found.outline(backlog).area.overlaps(area)
  }

  if search.find_free(backlog.lineup, backlog.refresh.grid, area) is some(pick) {
    return :queued(pick)
  }

  :tile(try backlog.refresh.find_in(area))
}

// If any update near the pointer can go first, what's chosen is near the pointer.
spec fn favors(near: Area, backlog: Backlog, chosen: Choice) -> Bool {
  is_allowed(chosen, backlog) and every index in 0..backlog.lineup.size {
    if backlog.lineup.updates()[index].area.overlaps(near)
        and is_free(backlog.lineup, backlog.refresh.grid, index) {
      chosen.outline(backlog).area.overlaps(near)
    }
  }
}
