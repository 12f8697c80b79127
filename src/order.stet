// Chooses which waiting update to send next, and how each new one is queued.

import ./background { Background, has_free_outside }
import ./backlog { Backlog }
import ./choice { Choice, is_allowed }
import ./intake { Form, Plan }
import ./pointer { Pointer, favors }
import ./relief { Relief }
import ./round { Round, is_due }
import ./sweep { Sweep }
import ./turns { serves }
import ./update { Serial, Update }
import ./wire

// Gives each part of the screen its turn. It favors the area near the pointer, and then what's
// outside the background, without letting either starve the rest.
pub type Priority {
  pub pointer: Pointer,
  pub background: Background,
  relief: Relief = :no_refresh,
  pub readonly round: Round,
  pub readonly sweep: Sweep,
}

// Why something goes next, which says who is charged for its bytes.
type Reason =
  | its_turn
  | near_pointer
  | ahead_of_background
  | straggler

  // It's the background's turn, which would have been given up but for the pointer's area.
  | kept_by_pointer

pub fn Priority.new(backlog: Backlog, pointer_head_start: Size) -> Priority {
  proved require backlog.is_empty()

  capacity = backlog.lineup.room()
  Priority {
    pointer: Pointer(pointer_head_start, backlog),
    background: Background(capacity),
    round: Round(capacity, bytes_per_round(backlog)),
    sweep: Sweep(),
  }
}

// A round has time for a full backlog and a whole screen of newer pixels, and as much again for
// what's overdue. README.md's bound on how long a pixel can be out of date follows from this.
fn bytes_per_round(backlog: Backlog) -> Size {
  refresh_size = wire.size_with_pixels(backlog.refresh.screen)
  in_pieces = backlog.refresh.grid.size_in_pieces(backlog.refresh.screen)
  both = backlog.max_bytes + refresh_size
  proof mul_monotonic(in_pieces, 5 * refresh_size, both)
  with_headers = i128(both) * in_pieces / refresh_size
  proof quotient_bound(both * in_pieces, refresh_size, 5 * both + 1)
  2 * Size(with_headers)
}

// Returns what to send, and counts it as sent.
pub fn Priority.next(edit self, backlog: Backlog) -> Choice {
  spec waiting = backlog.lineup

  proved require not backlog.is_empty() or backlog.refresh.is_due()
  proved require waiting.capacity() <= min(@round.capacity(), @background.capacity())

  claim is_allowed(result, backlog)
  claim if @pointer.near is some(near) and (old @pointer).has_credit() {
    favors(near, backlog, result)
  }

  claim favors_outside(old @background, old @pointer, backlog, result)
  claim @round.capacity() == (old @round).capacity()
  claim @background.capacity() == (old @background).capacity()
  claim if (old @sweep).tile is none and not backlog.refresh.is_due() { @sweep.tile is none }

  // A round gives a turn to every update that's waiting when it begins, and no pixel loses its
  // turn, unless a refresh takes over.
  claim if (old @sweep).tile is none and not backlog.refresh.is_due() {
    every x: Int {
      every y: Int {
        every serial: Serial {
          if is_due(old @round, waiting.updates(), x, y, serial) {
            @round.turns.owes(x, y, serial) or serves(result.outline(backlog), x, y, serial)
          }
        }
      }
    }
  }

  turn = @find_turn(backlog)
  (chosen, reason) = @decide(turn, backlog)
  @count_sent(chosen, reason, backlog)
  chosen
}

// Finds whose turn it is. A refresh sweeps the screen, and otherwise sending goes in rounds.
fn Priority.find_turn(edit self, backlog: Backlog) -> Choice {
  proved require not backlog.is_empty() or backlog.refresh.is_due()
  proved require backlog.lineup.capacity() <= @round.capacity()

  claim is_allowed(result, backlog) and @round.capacity() == (old @round).capacity()
  claim if (old @sweep).tile is none and not backlog.refresh.is_due() {
    @sweep.tile is none and every x: Int {
      every y: Int {
        every serial: Serial {
          if is_due(old @round, backlog.lineup.updates(), x, y, serial) {
            @round.turns.owes(x, y, serial)
          }
        }
      }
    }
  }

  // The last resort waits for nothing.
  if not @sweep.is_last_resort and @relief.make_room(backlog) is some(pick) { return :queued(pick) }
  @sweep.next_choice(edit @round, backlog)
    else :queued(@round.go_on_or_begin(backlog.lineup, backlog.refresh.grid))
}

// Decides what goes in a turn. The pointer's area has the first say, and the background the next.
fn Priority.decide(edit self, turn: Choice, backlog: Backlog) -> (Choice, Reason) {
  proved require is_allowed(turn, backlog) and backlog.lineup.size <= @background.capacity()

  claim is_allowed(result.0, backlog) and @background.capacity() == (old @background).capacity()
  claim if @pointer.near is some(near) and (old @pointer).has_credit() {
    favors(near, backlog, result.0)
  }

  claim favors_outside(old @background, old @pointer, backlog, result.0)
  claim @can_pay_for(result.1)

  if @pointer.choose(turn, backlog) is some(near) {
    if near != turn { return (near, :near_pointer) }
    if @background.gives_way(turn, backlog) { return (turn, :kept_by_pointer) }
  } else if @background.gives_way(turn, backlog) {
    other = @background.find_other(backlog, @round.hold.round_serial)
    if other is some(pick) and turn != :queued(pick) {
      return (:queued(pick), :ahead_of_background)
    }
  } else if @background.find_ahead_of(turn, backlog) is some(pick) and turn != :queued(pick) {
    return (:queued(pick), :straggler)
  }

  (turn, :its_turn)
}

// Ends the turns that a choice brings up to date, and charges for its bytes.
fn Priority.count_sent(edit self, chosen: Choice, reason: Reason, backlog: Backlog) {
  proved require is_allowed(chosen, backlog) and @can_pay_for(reason)

  sent = chosen.outline(backlog)
  bytes = sent.wire_size()
  @round.mark_sent(sent)
  @background.mark_sent(sent)
  if chosen is :tile(_) { @relief.count_tile(bytes) }
  match reason {
    :its_turn | :kept_by_pointer => {
      @round.spend(bytes)
      @background.count_turn(sent)
    }
    :ahead_of_background => {
      @round.spend_ahead(bytes)
      @background.count_overtaking(sent, @round.hold)
    }
    :straggler => @round.spend_ahead(bytes)
    :near_pointer => {}
  }

  match reason {
    :near_pointer | :kept_by_pointer => @pointer.count_overtaking(bytes)
    :its_turn | :ahead_of_background | :straggler => @pointer.count_other(bytes)
  }
}

// Counts a draw, and says how to queue it. Returns none if the round is late, so that as a last
// resort, a refresh brings up to date what the round hasn't.
pub fn Priority.plan_draw(edit self, update: Update, backlog: Backlog) -> Plan? {
  claim if result is some(plan) { plan.suits(update, backlog) }

  serial = @round.count_draw()
  @background.count_draw(update.area, serial)
  form = if update.paint is :copy_from(_) { @plan_copy(update, backlog) } else { :as_drawn }
  if @round.is_late() { return none }

  // If draws could drop the last resort's tiles, they could hold those up as well.
  drops_tiles = form is not :in_parts and not @sweep.is_last_resort
  Plan { serial, form, hold: @round.hold, drops_tiles }
}

fn Priority.plan_copy(edit self, moved: Update, backlog: Backlog) -> Form {
  claim if result is :as_drawn { backlog.refresh.allows(moved) }

  if not backlog.refresh.holds_up(moved) {
    // What touches a starved area goes as pixels all the same.
    if @round.hold.starved() is some(starved) and moved.touches(starved) {
      @background.count_copy_as_pixels()
    }

    return :as_drawn
  }

  @background.count_copy_as_pixels()
  if not @relief.is_needed() { return :as_pixels }
  @relief.count_copy_in_parts(backlog)
  :in_parts
}

// Call this when a refresh replaces the backlog. After a late round, it's the last resort.
pub fn Priority.count_refresh(edit self, is_asked_for: Bool) {
  @pointer.count_refresh()
  @relief.count_refresh(is_asked_for)
  @background.count_refresh()
  if @round.is_late() {
    @round.start_over()
    @sweep.make_last_resort()
  }
}

// Call this when nothing is left that was overtaken.
pub fn Priority.start_over(edit self) {
  @pointer.start_over()
  @background.start_over()
  @relief = :no_refresh
  @round.start_over()
  @sweep = Sweep()
}

spec fn Priority.can_pay_for(self, reason: Reason) -> Bool {
  match reason {
    :near_pointer | :kept_by_pointer => @pointer.has_credit()
    :ahead_of_background => @background.has_credit()
    :its_turn | :straggler => true
  }
}

// While the rest has some of its head start, nothing inside the background goes before one of the
// 16 oldest outside that can go first, except for a refresh or the pointer's area.
spec fn favors_outside(
  background: Background,
  pointer: Pointer,
  backlog: Backlog,
  chosen: Choice,
) -> Bool {
  is_allowed(chosen, backlog)
    and if background.area is some(area)
        and background.has_credit()
        and has_free_outside(area, backlog)
        and not backlog.refresh.is_due()
        and not pointer.has_a_say(backlog) {
          not area.contains(chosen.outline(backlog).area)
        }
}
