// The parts of the screen that haven't had their turn on the link yet.
//
// A round begins with the areas of the updates that are waiting. An area keeps its turn when its
// update is cut up or replaced, and what's drawn later gets no turn until the next round. So
// however fast the backlog changes, the round ends.

import ./area { Area }
import ./lineup { Lineup }
import ./update { Update }

// Each area is kept as a fill, for the sake of a lineup's quick search. `number` is only compared
// with those of recent rounds, so it may wrap.
pub type Round { areas: Lineup, pub readonly number: u32 = 0 }

pub fn Round.new(capacity: Size) -> Round { Round { areas: Lineup(capacity) } }
pub spec fn Round.capacity(self) -> Int { @areas.capacity() }
pub spec fn Round.turns_left(self) -> Int { @areas.size }
pub fn Round.clear(edit self) { @areas.clear() }

pub fn Round.begin(edit self, waiting: Lineup) {
  @number = @number +% 1
  @areas.clear()
  for update in waiting.updates() { _ = @insert(@areas.size, update.area) }
}

// Returns the area whose turn it is, or none if the round is over.
pub fn Round.current(self) -> Area? { @areas.updates().first()?.area }

pub fn Round.skip_current(edit self) {
  require @areas.size > 0

  @areas.remove(0)
}

// Counts an area as having had its turn, which may leave parts of others that still wait for
// theirs.
pub fn Round.mark_sent(edit self, sent: Area) {
  var next: Size = 0
  while @areas.find_drawing_on(sent, next) is some(index) {
    decreases @areas.size - next

    area = @areas.updates()[index].area
    @areas.remove(index)
    next = index
    for piece in area.without(sent) {
      if piece is some(rest) and @insert(next, rest) { next += 1 }
    }

    // Around a copy, several updates can wait to draw on the same pixels. Each has its own turn.
    if area.contains(sent) { return }
  }
}

// Returns false if there's no room, and then the area waits for the next round.
fn Round.insert(edit self, index: Size, area: Area) -> Bool {
  require index <= @areas.size

  if @areas.room() == 0 { return false }
  @areas.insert(index, Update.fill_of(area))
  true
}
