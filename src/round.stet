// The parts of the screen that haven't had their turn on the link yet.
//
// A round begins with a turn for each update that's waiting. A pixel of that update has had its
// turn once it's sent, or a newer update is sent there. What's drawn later gets no turn of its own
// until the next round. A turn that's held up is put off until the others are over, but the round
// doesn't end without it. So by the end of a round, the viewer has caught up with its start.

import ./area { Area }
import ./grid { Grid }
import ./hold { Hold, Overdue }
import ./lineup { Lineup }
import ./pick { Pick, can_send, find_first_step, find_free }
import ./update { Serial, Update }

pub type Round {
  // Each turn is kept as a fill with its update's serial, for the sake of a lineup's quick search.
  turns: Lineup,

  // This many at the front have been put off.
  put_off: Size = 0,
  pub readonly hold: Hold = Hold {},

  // How many bytes a round may send in turn or ahead of the background, and how many it has left.
  max_bytes: Size,
  bytes_left: Size,
  pub readonly last_serial: Serial = 0,
} where put_off <= turns.size
  claim every method { @capacity() == (old self).capacity() }

pub fn Round.new(capacity: Size, max_bytes: Size) -> Round {
  Round { turns: Lineup(capacity), max_bytes, bytes_left: max_bytes }
}

pub spec fn Round.capacity(self) -> Int { @turns.capacity() }
pub spec fn Round.turns_left(self) -> Int { @turns.size }
pub spec fn Round.turns_untried(self) -> Int { @turns.size - @put_off }

// Whether a pixel of the update with this serial is still waiting for its turn.
pub spec fn Round.owes(self, x: Int, y: Int, serial: Serial) -> Bool {
  any turn in @turns.updates() { turn.area.has(x, y) and turn.serial == serial }
}

// Whether a round has taken too long. That stays so until `start_over`, even if it ends.
pub fn Round.is_late(self) -> Bool { @bytes_left == 0 }

// Call this when nothing is waiting.
pub fn Round.start_over(edit self) {
  @clear()
  @hold = Hold {}
  @bytes_left = @max_bytes
  @last_serial = 0
}

// Returns the serial for a new draw. If they've run out, the round is late, so they soon start
// over.
pub fn Round.count_draw(edit self) -> Serial {
  if @last_serial < Serial.max_value() { @last_serial += 1 } else { @bytes_left = 0 }
  @last_serial
}

pub fn Round.clear(edit self) {
  @put_off = 0
  @turns.clear()
  @hold.overdue = none
}

pub fn Round.begin(edit self, waiting: Lineup) {
  proved require @turns_left() == 0 and waiting.size <= @capacity()

  // Every update that's waiting gets a turn.
  claim every update in waiting.updates() {
    every x: Int {
      every y: Int {
        if update.area.has(x, y) { @owes(x, y, update.serial) }
      }
    }
  }

  @clear()
  for done, update in waiting.updates() {
    invariant @turns.size == done and @capacity() == (old self).capacity()
    invariant every at in 0..done {
      @turns.updates()[at] == turn_for(waiting.updates()[at].area, waiting.updates()[at].serial)
    }

    @turns.insert(@turns.size, turn_for(update.area, update.serial))
  }

  @hold.round_serial = newest_serial(waiting)
  @renew()
}

// Replaces the turns that are left by one for each update that isn't wholly inside the background.
pub fn Round.begin_outside(edit self, background: Area, waiting: Lineup) {
  proved require waiting.size <= @capacity()

  @clear()
  for update in waiting.updates() {
    if background.contains(update.area) { continue }
    @turns.insert(@turns.size, turn_for(update.area, update.serial))
  }
}

// Replaces the turns that are left by one for an area, as part of the same round.
pub fn Round.begin_with(edit self, area: Area, serial: Serial) {
  proved require @capacity() > 0

  @clear()
  @turns.insert(0, turn_for(area, serial))
}

// Starts counting the next round's bytes.
pub fn Round.renew(edit self) {
  if not @is_late() { @bytes_left = @max_bytes }
}

pub fn Round.is_over(self) -> Bool { @turns.size == 0 }

// Finds the update whose turn it is, or none if the round is over. A turn is put off if what's
// there has to wait. When only those are left, what they're waiting for is sent.
pub fn Round.find_turn(edit self, waiting: Lineup, grid: Grid) -> Pick? {
  claim if result is some(found) { can_send(waiting, grid, found) } else { @is_over() }
  claim if (old self).is_over() { result is none }
  claim every x: Int {
    every y: Int {
      every serial: Serial {
        if (old self).owes(x, y, serial) and is_drawn(waiting.updates(), x, y) {
          @owes(x, y, serial)
        }
      }
    }
  }

  while @current() is some(area) {
    decreases @turns_untried()

    if find_free(waiting, grid, area) is some(free) { return free }
    @put_off_current()
  }

  (index, area) = try @find_overdue(waiting, grid)
  find_first_step(waiting, grid, index, area)
}

// Returns the area whose turn it is, or none if all that are left have been put off.
pub fn Round.current(self) -> Area? { @turns.updates().get(@put_off)?.area }

fn Round.put_off_current(edit self) {
  require @put_off < @turns.size

  @put_off += 1
}

pub fn Round.drop_current(edit self) {
  require @current() is not none

  claim @turns_untried() == (old self).turns_untried() - 1

  @turns.remove(@put_off)
}

// Returns the first update that draws on a turn that was put off, with that turn's area, or none if
// the round is over. The first time that there is one, those turns become overdue.
fn Round.find_overdue(edit self, waiting: Lineup, grid: Grid) -> (Size, Area)? {
  claim if result is some((found, _)) {
    found < waiting.size
  } else {
    @turns_left() == (old self).turns_untried()
  }

  claim every x: Int {
    every y: Int {
      every serial: Serial {
        if (old self).owes(x, y, serial) and is_drawn(waiting.updates(), x, y) {
          @owes(x, y, serial)
        }
      }
    }
  }

  while @put_off > 0 {
    // A turn is only dropped if nothing is waiting to draw there.
    invariant every x: Int {
      every y: Int {
        every serial: Serial {
          if (old self).owes(x, y, serial) and is_drawn(waiting.updates(), x, y) {
            @owes(x, y, serial)
          }
        }
      }
    }

    decreases @put_off

    area = @turns.updates()[0].area
    if waiting.find_drawing_on(area, 0) is some(index) {
      if @hold.overdue is none {
        var all = area
        for turn in @turns.updates() { all = all.around(turn.area) }
        @hold.overdue = Overdue {
          area: all,
          serial: newest_serial(waiting),
          patience: grid.size_in_pieces(all) + 1,
        }
      }

      return (index, area)
    }

    // Nothing is waiting there, so the viewer is up to date.
    @put_off -= 1
    @turns.remove(0)
  }

  none
}

// Counts bytes that were sent in turn.
pub fn Round.spend(edit self, bytes: Size) {
  @spend_ahead(bytes)
  if edit @hold.overdue is some(overdue) { overdue.patience = max(overdue.patience - bytes, 0) }
}

// Counts bytes that moved ahead of the background. They make a round longer, but they're no sign
// that an overdue area's copies cost too much.
pub fn Round.spend_ahead(edit self, bytes: Size) { @bytes_left = max(@bytes_left - bytes, 0) }

// Takes an update's area out of its own turn and those of older updates.
pub fn Round.mark_sent(edit self, sent: Update) {
  claim @loses_only(old self, sent)

  var next: Size = 0
  while @turns.find_drawing_on(sent.area, next) is some(index) {
    // Each cut takes out only pixels that this update brings up to date.
    invariant next <= @turns.size and @loses_only(old self, sent)
    decreases @turns.size - next

    turn = @turns.updates()[index]
    next = if turn.serial <= sent.serial { @cut(index, sent.area) } else { index + 1 }

    // Turns that overlap are in the order that they were drawn, so the rest are for newer updates.
    if turn.serial >= sent.serial and turn.area.contains(sent.area) { break }
  }

  if @turns.size == 0 { @clear() }
}

// Cuts a hole in a turn, and returns the index that follows its slices. If there's no room for
// them, the turn is left whole, since its pixels mustn't be forgotten.
fn Round.cut(edit self, index: Size, hole: Area) -> Size {
  require index < @turns.size

  spec before = (old @turns).updates()

  claim index <= result and @turns.size - result == before.size - index - 1
  claim every x: Int {
    every y: Int {
      every serial: Serial {
        if (old self).owes(x, y, serial) {
          @owes(x, y, serial) or (hole.has(x, y) and serial == before[index].serial)
        }
      }
    }
  }

  turn = @turns.updates()[index]
  slices = turn.area.without(hole)
  if slices.count(slice => slice is not none) - 1 > @turns.room() { return index + 1 }
  is_put_off = index < @put_off
  if is_put_off { @put_off -= 1 }
  @turns.remove(index)
  var next = index
  for done, slice in slices {
    invariant next == index + slices[..done].count(other => other is not none)
    invariant @turns.size - next == before.size - index - 1 and @capacity() == (old self).capacity()
    invariant @turns.updates()[..index] == before[..index]
      and @turns.updates()[next..] == before[index + 1..]
    invariant every earlier in 0..done {
      if slices[earlier] is some(area) {
        @turns.updates()[index..next].has(turn_for(area, turn.serial))
      }
    }

    rest = slice else continue
    @turns.insert(next, turn_for(rest, turn.serial))
    if is_put_off { @put_off += 1 }
    next += 1
  }

  next
}

// The round still owes all that it did, except where the update, which is no older, was sent.
pub spec fn Round.loses_only(self, earlier: Round, sent: Update) -> Bool {
  every x: Int {
    every y: Int {
      every serial: Serial {
        if earlier.owes(x, y, serial) { @owes(x, y, serial) or serves(sent, x, y, serial) }
      }
    }
  }
}

// Whether sending this brings a pixel up to date with the draw that has this serial.
pub spec fn serves(sent: Update, x: Int, y: Int, serial: Serial) -> Bool {
  sent.area.has(x, y) and serial <= sent.serial
}

pub spec fn is_drawn(updates: [Update], x: Int, y: Int) -> Bool {
  any update in updates { update.area.has(x, y) }
}

fn turn_for(area: Area, serial: Serial) -> Update { Update { area, paint: :fill(0), serial } }

fn newest_serial(waiting: Lineup) -> Serial {
  waiting.updates().max_by(update => update.serial)?.serial else 0
}
