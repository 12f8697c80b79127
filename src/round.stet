// Sending goes in rounds, so that no part of the screen is left behind.
//
// A round begins with a turn for each update that's waiting. What's drawn later gets no turn of its
// own until the next round. A turn that's held up is put off until the others are over, but the
// round doesn't end without it. So by the end of a round, the viewer has caught up with its start.

import ./area { Area }
import ./grid { Grid }
import ./hold { Hold, Overdue }
import ./lineup { Lineup }
import ./pick { Pick, can_send, find_first_step, find_free_candidate }
import ./turns { Turns }
import ./update { Serial, Update }

pub type Round {
  pub readonly turns: Turns,
  pub readonly hold: Hold = Hold {},

  // How many bytes a round may send in turn or ahead of the background, and how many it has left.
  max_bytes: Size,
  bytes_left: Size,
  pub readonly last_serial: Serial = 0,
}
  claim every method { @capacity() == (old self).capacity() }

pub fn Round.new(capacity: Size, max_bytes: Size) -> Round {
  Round { turns: Turns(capacity), max_bytes, bytes_left: max_bytes }
}

pub spec fn Round.capacity(self) -> Int { @turns.capacity() }
pub fn Round.is_over(self) -> Bool { @turns.is_empty() }

// Whether a round has taken too long. That stays so until `start_over`, even if it ends.
pub fn Round.is_late(self) -> Bool { @bytes_left == 0 }

// Call this when nothing is waiting.
pub fn Round.start_over(edit self) {
  @turns.clear()
  @hold = Hold {}
  @bytes_left = @max_bytes
  @last_serial = 0
}

// Returns the serial for a new draw. If they've run out, the round is late, so they soon start
// over.
pub fn Round.count_draw(edit self) -> Serial {
  if @last_serial < Serial.max_value() { @last_serial += 1 } else { @bytes_left = 0 }
  @last_serial
}

fn Round.begin(edit self, waiting: Lineup) {
  proved require @is_over() and waiting.size <= @capacity()

  // Every update that's waiting gets a turn.
  claim every update in waiting.updates() {
    every x: Int {
      every y: Int {
        if update.area.has(x, y) { @turns.owes(x, y, update.serial) }
      }
    }
  }

  @turns.give_to_all(waiting)
  @hold = Hold { round_serial: newest_serial(waiting) }
  @renew()
}

// Replaces the turns that are left by one for an area, as part of the same round.
pub fn Round.begin_with(edit self, area: Area, serial: Serial) {
  proved require @capacity() > 0

  @turns.give_to(area, serial)
  @hold.overdue = none
}

// Starts counting the next round's bytes.
pub fn Round.renew(edit self) {
  if not @is_late() { @bytes_left = @max_bytes }
}

// Finds the update whose turn it is, in this round or a new one.
pub fn Round.go_on_or_begin(edit self, waiting: Lineup, grid: Grid) -> Pick {
  proved require 0 < waiting.size <= @capacity()

  claim can_send(waiting, grid, result)
  claim every x: Int {
    every y: Int {
      every serial: Serial {
        if is_due(old self, waiting.updates(), x, y, serial) { @turns.owes(x, y, serial) }
      }
    }
  }

  if @next_pick(waiting, grid) is some(next) { return next }
  @begin(waiting)
  pick.oldest(waiting, grid)
}

// Finds the update whose turn it is, or none if the round is over. A turn is put off if what's
// there has to wait. When only those are left, what they're waiting for is sent.
pub fn Round.next_pick(edit self, waiting: Lineup, grid: Grid) -> Pick? {
  claim if result is some(found) { can_send(waiting, grid, found) } else { @is_over() }
  claim if (old self).is_over() { result is none }
  claim every x: Int {
    every y: Int {
      every serial: Serial {
        if (old @turns).owes(x, y, serial) and is_drawn(waiting.updates(), x, y) {
          @turns.owes(x, y, serial)
        }
      }
    }
  }

  while @turns.current() is some(area) {
    decreases @turns.count_untried()

    if find_free_candidate(waiting, grid, area) is some(free) { return free }
    @turns.put_off_current()
  }

  (index, area) = try @find_overdue(waiting, grid)
  find_first_step(waiting, grid, index, area)
}

// Returns the first update that draws on a turn that was put off, with that turn's area, or none if
// the round is over. The first time that there is one, those turns become overdue.
fn Round.find_overdue(edit self, waiting: Lineup, grid: Grid) -> (Size, Area)? {
  claim if result is some((found, _)) {
    found < waiting.size and not (old self).is_over()
  } else {
    @turns.count() == (old @turns).count_untried()
  }

  claim every x: Int {
    every y: Int {
      every serial: Serial {
        if (old @turns).owes(x, y, serial) and is_drawn(waiting.updates(), x, y) {
          @turns.owes(x, y, serial)
        }
      }
    }
  }

  while @turns.first_put_off() is some(area) {
    // A turn is only dropped if nothing is waiting to draw there.
    invariant every x: Int {
      every y: Int {
        every serial: Serial {
          if (old @turns).owes(x, y, serial) and is_drawn(waiting.updates(), x, y) {
            @turns.owes(x, y, serial)
          }
        }
      }
    }

    decreases @turns.count()

    if waiting.find_drawing_on(area, 0) is some(index) {
      if @hold.overdue is none {
        all = @turns.around(area)
        @hold.overdue = Overdue {
          area: all,
          serial: newest_serial(waiting),
          patience: grid.size_in_pieces(all) + 1,
        }
      }

      return (index, area)
    }

    // Nothing is waiting there, so the viewer is up to date.
    @turns.drop_first_put_off()
  }

  none
}

// Counts bytes that were sent in turn.
pub fn Round.spend(edit self, bytes: Size) {
  @spend_ahead(bytes)
  if edit @hold.overdue is some(overdue) { overdue.patience = max(overdue.patience - bytes, 0) }
}

// Counts bytes that moved ahead of the background. They make a round longer, but they're no sign
// that an overdue area's copies cost too much.
pub fn Round.spend_ahead(edit self, bytes: Size) { @bytes_left = max(@bytes_left - bytes, 0) }

pub fn Round.mark_sent(edit self, sent: Update) {
  claim @turns.loses_only(old @turns, sent)

  @turns.mark_sent(sent)
  if @is_over() { @hold.overdue = none }
}

// Whether a pixel of a draw has a turn to come, in this round or the one that's about to begin. It
// needs none if nothing is waiting to draw there.
pub spec fn is_due(round: Round, waiting: [Update], x: Int, y: Int, serial: Serial) -> Bool {
  if round.turns.count() > 0 {
    return round.turns.owes(x, y, serial) and is_drawn(waiting, x, y)
  }

  any update in waiting { update.area.has(x, y) and update.serial == serial }
}

spec fn is_drawn(updates: [Update], x: Int, y: Int) -> Bool {
  any update in updates { update.area.has(x, y) }
}

fn newest_serial(waiting: Lineup) -> Serial {
  waiting.updates().max_by(update => update.serial)?.serial else 0
}
