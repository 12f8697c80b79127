// The areas that are waiting for a turn on the link, in order. A pixel of an update has had its
// turn once it's sent, or a newer update is sent there.

import ./area { Area }
import ./lineup { Lineup }
import ./update { Serial, Update }

pub type Turns {
  // Each turn is kept as a fill with its update's serial, for the sake of a lineup's quick search.
  line: Lineup,

  // This many at the front have been put off.
  put_off: Size = 0,
} where put_off <= line.size
  claim every method { @capacity() == (old self).capacity() }

pub fn Turns.new(capacity: Size) -> Turns { Turns { line: Lineup(capacity) } }
pub spec fn Turns.capacity(self) -> Int { @line.capacity() }
pub spec fn Turns.count(self) -> Int { @line.size }
pub spec fn Turns.count_untried(self) -> Int { @line.size - @put_off }
pub fn Turns.is_empty(self) -> Bool { @line.size == 0 }

// Whether a pixel of the update with this serial is still waiting for its turn.
pub spec fn Turns.owes(self, x: Int, y: Int, serial: Serial) -> Bool {
  any turn in @line.updates() { turn.area.has(x, y) and turn.serial == serial }
}

pub fn Turns.clear(edit self) {
  @put_off = 0
  @line.clear()
}

// Replaces the turns by one for each update that's waiting.
pub fn Turns.give_to_all(edit self, waiting: Lineup) {
  proved require waiting.size <= @capacity()

  claim every update in waiting.updates() {
    every x: Int {
      every y: Int {
        if update.area.has(x, y) { @owes(x, y, update.serial) }
      }
    }
  }

  @clear()
  for done, update in waiting.updates() {
    invariant @line.size == done and @capacity() == (old self).capacity()
    invariant every at in 0..done {
      @line.updates()[at] == turn_for(waiting.updates()[at].area, waiting.updates()[at].serial)
    }

    @line.insert(@line.size, turn_for(update.area, update.serial))
  }
}

// Replaces the turns by one for each update that isn't wholly inside the background.
pub fn Turns.give_outside(edit self, background: Area, waiting: Lineup) {
  proved require waiting.size <= @capacity()

  @clear()
  for update in waiting.updates() {
    if background.contains(update.area) { continue }
    @line.insert(@line.size, turn_for(update.area, update.serial))
  }
}

// Replaces the turns by one for an area.
pub fn Turns.give_to(edit self, area: Area, serial: Serial) {
  proved require @capacity() > 0

  @clear()
  @line.insert(0, turn_for(area, serial))
}

// Returns the area whose turn it is, or none if all that are left have been put off.
pub fn Turns.current(self) -> Area? { @line.updates().get(@put_off)?.area }

pub fn Turns.put_off_current(edit self) {
  require @current() is not none

  @put_off += 1
}

pub fn Turns.drop_current(edit self) {
  require @current() is not none

  claim @count_untried() == (old self).count_untried() - 1

  @line.remove(@put_off)
}

pub fn Turns.first_put_off(self) -> Area? {
  if @put_off > 0 { @line.updates()[0].area } else { none }
}

pub fn Turns.drop_first_put_off(edit self) {
  require @first_put_off() is not none

  @put_off -= 1
  @line.remove(0)
}

// Returns the smallest area that contains the given one, and every turn.
pub fn Turns.around(self, area: Area) -> Area {
  var all = area
  for turn in @line.updates() { all = all.around(turn.area) }
  all
}

// Takes an update's area out of its own turn and those of older updates.
pub fn Turns.mark_sent(edit self, sent: Update) {
  claim @loses_only(old self, sent)

  var next: Size = 0
  while @line.find_drawing_on(sent.area, next) is some(index) {
    // Each cut takes out only pixels that this update brings up to date.
    invariant next <= @line.size and @loses_only(old self, sent)
    decreases @line.size - next

    turn = @line.updates()[index]
    next = if turn.serial <= sent.serial { @cut(index, sent.area) } else { index + 1 }

    // Turns that overlap are in the order that they were drawn, so the rest are for newer updates.
    if turn.serial >= sent.serial and turn.area.contains(sent.area) { break }
  }
}

// Cuts a hole in a turn, and returns the index that follows its slices. If there's no room for
// them, the turn is left whole, since its pixels mustn't be forgotten.
fn Turns.cut(edit self, index: Size, hole: Area) -> Size {
  require index < @line.size

  spec before = (old @line).updates()

  claim index <= result and @line.size - result == before.size - index - 1
  claim every x: Int {
    every y: Int {
      every serial: Serial {
        if (old self).owes(x, y, serial) {
          @owes(x, y, serial) or (hole.has(x, y) and serial == before[index].serial)
        }
      }
    }
  }

  turn = @line.updates()[index]
  slices = turn.area.without(hole)
  if slices.count(slice => slice is not none) - 1 > @line.room() { return index + 1 }
  is_put_off = index < @put_off
  if is_put_off { @put_off -= 1 }
  @line.remove(index)
  var next = index
  for done, slice in slices {
    invariant next == index + slices[..done].count(other => other is not none)
    invariant @line.size - next == before.size - index - 1 and @capacity() == (old self).capacity()
    invariant @line.updates()[..index] == before[..index]
      and @line.updates()[next..] == before[index + 1..]
    invariant every earlier in 0..done {
      if slices[earlier] is some(area) {
        @line.updates()[index..next].has(turn_for(area, turn.serial))
      }
    }

    rest = slice else continue
    @line.insert(next, turn_for(rest, turn.serial))
    if is_put_off { @put_off += 1 }
    next += 1
  }

  next
}

// The turns still owe all that they did, except where the update, which is no older, was sent.
pub spec fn Turns.loses_only(self, earlier: Turns, sent: Update) -> Bool {
  every x: Int {
    every y: Int {
      every serial: Serial {
        if earlier.owes(x, y, serial) { @owes(x, y, serial) or serves(sent, x, y, serial) }
      }
    }
  }
}

// Whether sending this brings a pixel up to date with the draw that has this serial.
pub spec fn serves(sent: Update, x: Int, y: Int, serial: Serial) -> Bool {
  sent.area.has(x, y) and serial <= sent.serial
}

fn turn_for(area: Area, serial: Serial) -> Update { Update { area, paint: :fill(0), serial } }
