// The parts of the screen that haven't had their turn on the link yet.
//
// A round begins with a turn for each update that's waiting. A pixel of that update has had its
// turn once it's sent, or a newer update is sent there. What's drawn later gets no turn of its own
// until the next round.

import ./area { Area }
import ./hold { Hold }
import ./lineup { Lineup }
import ./update { Serial, Update }

// Each turn is kept as a fill with its update's serial, for the sake of a lineup's quick search.
pub type Round { turns: Lineup, pub readonly hold: Hold = Hold {} }

pub fn Round.new(capacity: Size) -> Round { Round { turns: Lineup(capacity) } }
pub spec fn Round.capacity(self) -> Int { @turns.capacity() }
pub spec fn Round.turns_left(self) -> Int { @turns.size }
pub fn Round.clear(edit self) { @turns.clear() }

pub fn Round.begin(edit self, waiting: Lineup) {
  require waiting.size <= @turns.size + @turns.room()

  @turns.clear()
  for update in waiting.updates() {
    @turns.insert(@turns.size, turn_for(update.area, update.serial))
  }

  @hold = Hold { round_serial: newest_serial(waiting) }
}

// Returns the area whose turn it is, or none if the round is over.
pub fn Round.current(self) -> Area? { @turns.updates().first()?.area }

pub fn Round.skip_current(edit self) {
  require @turns.size > 0

  @turns.remove(0)
}

// Takes an update's area out of its own turn and those of older updates.
pub fn Round.mark_sent(edit self, sent: Update) {
  var next: Size = 0
  while @turns.find_drawing_on(sent.area, next) is some(index) {
    decreases @turns.size - next

    turn = @turns.updates()[index]
    next = if turn.serial <= sent.serial { @cut(index, sent.area) } else { index + 1 }

    // Turns that overlap are in the order that they were drawn, so the rest are for newer updates.
    if turn.serial >= sent.serial and turn.area.contains(sent.area) { return }
  }
}

// Cuts a hole in a turn, and returns the index that follows its pieces.
fn Round.cut(edit self, index: Size, hole: Area) -> Size {
  require index < @turns.size

  turn = @turns.updates()[index]
  @turns.remove(index)
  var next = index
  for piece in turn.area.without(hole) {
    if piece is some(rest) and @turns.room() > 0 {
      @turns.insert(next, turn_for(rest, turn.serial))
      next += 1
    }
  }

  next
}

fn turn_for(area: Area, serial: Serial) -> Update { Update { area, paint: :fill(0), serial } }

fn newest_serial(waiting: Lineup) -> Serial {
  waiting.updates().max_by(update => update.serial)?.serial else 0
}
