// The part of the screen that gives way. When its turn comes, this finds something else to send.

import ./area { Area }
import ./backlog { Backlog }
import ./choice { Choice, is_allowed }
import ./grid { Grid }
import ./hold { Hold }
import ./lineup { Lineup }
import ./pick {
  Pick, can_send, count_drawing_on, find_first_step, find_free_candidate, is_candidate, is_free,
}
import ./share { Share }
import ./stragglers { Stragglers }
import ./turns { Turns }
import ./update { Serial, Update }
import ./wire

pub type Background {
  pub readonly area: Area? = none,

  // What's outside spends this when it moves ahead of the background.
  outside_share: Share = Share(0),

  // What's outside takes turns, or a busy area there would get all that the background gives up.
  // A turn that's held up is dropped.
  outside_turns: Turns,

  // Whether something may be waiting outside that wasn't when those turns were given.
  has_news: Bool = false,
  stragglers: Stragglers = Stragglers(),

  // Stragglers spend this when they move ahead of a turn that's outside. The smallest head start
  // lets just one go first.
  straggler_share: Share = Share(1),
}
  claim every method { @capacity() == (old self).capacity() }

pub fn Background.new(capacity: Size) -> Background {
  Background { outside_turns: Turns(capacity) }
}

pub spec fn Background.capacity(self) -> Int { @outside_turns.capacity() }
pub spec fn Background.has_credit(self) -> Bool { @outside_share.has_credit() }

pub fn Background.move_to(edit self, area: Area?, backlog: Backlog) {
  proved require if area is some(background) { backlog.refresh.screen.contains(background) }

  if area != @area { @stragglers = Stragglers() }
  if area is some(background) {
    @outside_share.resize(head_start_outside(background, backlog))
  }

  @area = area
  @has_news = true
}

// It's enough for one picture of all that's outside. With that, a round still has time to share the
// link for the whole background.
fn head_start_outside(background: Area, backlog: Backlog) -> Size {
  proved require backlog.refresh.screen.contains(background)

  inside = wire.pixel_size * background.pixel_count()
  min(wire.size_with_pixels(backlog.refresh.screen) - inside, backlog.max_bytes)
}

pub fn Background.count_draw(edit self, drawn: Area, serial: Serial) {
  @has_news = true
  if not @contains(drawn) { @stragglers.count_draw(drawn, serial) }
}

pub fn Background.count_copy_as_pixels(edit self) { @stragglers.count_copy_as_pixels() }

pub fn Background.count_refresh(edit self) {
  @outside_turns.clear()
  @stragglers = Stragglers()
}

pub fn Background.mark_sent(edit self, sent: Update) {
  if not @outside_turns.is_empty() { @outside_turns.mark_sent(sent) }
}

// Call this when nothing is waiting.
pub fn Background.start_over(edit self) {
  @outside_share.renew()
  @straggler_share.renew()
  @count_refresh()
}

pub fn Background.contains(self, drawn: Area) -> Bool {
  @area is some(area) and area.contains(drawn)
}

// Whether a turn is the background's, and has to let others that are waiting go first. Nothing
// gives way while a refresh is due.
pub fn Background.gives_way(self, turn: Choice, backlog: Backlog) -> Bool {
  turn is :queued(pick)
    and @contains(pick.area)
    and @outside_share.may_move_ahead()
    and not backlog.refresh.is_due()
    and backlog.lineup.updates().any(update => not @contains(update.area))
}

// Counts an update that went in its turn.
pub fn Background.count_turn(edit self, sent: Update) {
  if @contains(sent.area) { @outside_share.earn(sent.wire_size()) }
}

// Counts an update that moved ahead of it.
pub fn Background.count_overtaking(edit self, sent: Update, hold: Hold) {
  proved require @has_credit()

  // What was waiting when the round began would have been sent in it anyway.
  if sent.serial <= hold.round_serial { return }

  // The pixels that go in place of a starved area's copies would use up any head start.
  if hold.starved() is none { @outside_share.forfeit_extra() } else { @outside_share.forfeit_all() }
  @outside_share.spend(sent.wire_size())
}

// Finds what should go ahead of the background. `round_serial` is that of the newest update that
// was waiting when the whole screen's round began.
pub fn Background.find_other(edit self, backlog: Backlog, round_serial: Serial) -> Pick? {
  proved require backlog.lineup.size <= @capacity()

  claim if result is some(found) { can_send(backlog.lineup, backlog.refresh.grid, found) }
  claim if @area is some(background) and has_free_outside(background, backlog) {
    result is some(found) and not background.contains(found.area)
  }

  background = try @area
  (waiting, grid) = (backlog.lineup, backlog.refresh.grid)
  if next_outside(edit @outside_turns, waiting, grid, background) is some(next) {
    return @find_straggler(waiting, grid, background, next) else next
  }

  if @has_news {
    @has_news = false
    @outside_turns.give_outside(background, waiting)
    if next_outside(edit @outside_turns, waiting, grid, background) is some(next) { return next }
  }

  // What was held up may have been released since.
  proof one_side_has_a_candidate(background, backlog)
  find_free_outside(waiting, grid, backlog.refresh.screen, background)
    else find_awaited(waiting, grid, background, round_serial)
}

// Finds what should go ahead of a turn, if that's outside the background, and counts it as sent.
// Such a turn keeps half of the link.
pub fn Background.find_ahead_of(edit self, turn: Choice, backlog: Backlog) -> Pick? {
  proved require is_allowed(turn, backlog)

  claim if result is some(found) {
    can_send(backlog.lineup, backlog.refresh.grid, found) and not @contains(found.area)
  }

  background = try @area
  :queued(pick) = turn else return none
  if background.contains(pick.area) or backlog.refresh.is_due() { return none }
  (waiting, grid) = (backlog.lineup, backlog.refresh.grid)
  if @straggler_share.may_move_ahead()
      and @find_straggler(waiting, grid, background, pick) is some(straggler) {
    @straggler_share.spend(straggler.outline(waiting).wire_size())
    return straggler
  }

  @straggler_share.earn(pick.outline(waiting).wire_size())
  none
}

// Finds a straggler that can go ahead of a turn, while drawing goes on.
fn Background.find_straggler(
  edit self,
  waiting: Lineup,
  grid: Grid,
  background: Area,
  turn: Pick,
) -> Pick? {
  proved require turn.index < waiting.size

  claim if result is some(found) {
    can_send(waiting, grid, found) and not background.contains(found.area)
  }

  if not @has_news { return none }
  for _ in 0..pick.max_candidates {
    straggler =
      @stragglers.find(waiting, grid, background, waiting.updates()[turn.index]) else break
    if find_free_outside(waiting, grid, straggler.area, background) is some(free) { return free }
    @stragglers.pass(straggler)
  }

  @stragglers.count_turn(turn.outline(waiting))
  none
}

// Finds something that an update outside the background is waiting for. A new copy gets no such
// help: one that mirrors a video is replaced with each frame, so the same pieces would go over and
// over.
fn find_awaited(waiting: Lineup, grid: Grid, background: Area, round_serial: Serial) -> Pick? {
  claim if result is some(found) { can_send(waiting, grid, found) }

  updates = waiting.updates()
  painted =
    updates.find_where(update => not background.contains(update.area) and update.source() is none)
  index = try (painted else updates.find_where(
    update => not background.contains(update.area) and update.serial <= round_serial
  ))
  for side in updates[index].area.without(background) {
    if side is some(part) { return find_first_step(waiting, grid, index, part) }
  }

  none
}

// Finds what can go first in the next turn that has any outside the background.
fn next_outside(edit turns: Turns, waiting: Lineup, grid: Grid, background: Area) -> Pick? {
  claim if result is some(found) {
    can_send(waiting, grid, found) and not background.contains(found.area)
  }

  claim turns.capacity() == (old turns).capacity()

  while turns.current() is some(area) {
    decreases turns.count_untried()

    if find_free_outside(waiting, grid, area, background) is some(free) { return free }
    turns.drop_current()
  }

  none
}

// Finds the oldest candidate that can go first, and draws on an area outside the background.
fn find_free_outside(waiting: Lineup, grid: Grid, area: Area, background: Area) -> Pick? {
  claim if result is some(found) {
    can_send(waiting, grid, found) and not background.contains(found.area)
  }

  claim if result is none {
    every side in area.without(background) { not has_free_on(side, waiting, grid) }
  }

  var oldest: Pick? = none
  for done, side in area.without(background) {
    invariant if oldest is some(found) {
      can_send(waiting, grid, found) and not background.contains(found.area)
    } else {
      every tried in 0..done {
        not has_free_on(area.without(background)[tried], waiting, grid)
      }
    }

    free = find_free_candidate(waiting, grid, side else continue) else continue
    if free.index < (oldest?.index else waiting.size) { oldest = free }
  }

  oldest
}

// Whether one of the 16 oldest updates that aren't wholly inside the background can go first.
pub spec fn has_free_outside(background: Area, backlog: Backlog) -> Bool {
  any index in 0..backlog.lineup.size { is_free_outside(background, backlog, index) }
}

spec fn is_free_outside(background: Area, backlog: Backlog, index: Int) -> Bool {
  is_free(backlog.lineup, backlog.refresh.grid, index)
    and not background.contains(backlog.lineup.updates()[index].area)
    and count_outside(background, backlog.lineup.updates()[..index]) < 16
}

spec fn count_outside(background: Area, updates: [Update]) -> Int {
  updates.count(update => not background.contains(update.area))
}

spec fn has_free_on(side: Area?, waiting: Lineup, grid: Grid) -> Bool {
  side is some(area) and any index in 0..waiting.size {
    is_candidate(area, waiting.updates(), index) and is_free(waiting, grid, index)
  }
}

proof fn one_side_has_a_candidate(background: Area, backlog: Backlog) {
  spec sides = backlog.refresh.screen.without(background)

  claim every index in 0..backlog.lineup.size {
    if is_free_outside(background, backlog, index) {
      any side in sides { has_free_on(side, backlog.lineup, backlog.refresh.grid) }
    }
  } by {
    updates = backlog.lineup.updates()
    side = side_under(updates[index].area, backlog.refresh.screen, background)
    if sides[side] is some(area) { a_side_has_no_more(area, background, updates[..index]) }
  }
}

// Which part of the screen around the background an area overlaps, if it isn't wholly inside.
spec fn side_under(area: Area, screen: Area, background: Area) -> Int {
  claim 0 <= result < 4
  claim if screen.contains(area) and not background.contains(area) {
    screen.without(background)[result] is some(side) and side.overlaps(area)
  }

  if area.top < background.top { return 0 }
  if area.bottom > background.bottom { return 3 }
  if area.left < background.left { 1 } else { 2 }
}

proof fn a_side_has_no_more(side: Area, background: Area, updates: [Update]) {
  require not side.overlaps(background)

  claim count_drawing_on(side, updates) <= count_outside(background, updates)

  if updates.size > 0 { a_side_has_no_more(side, background, updates[1..]) }
}
