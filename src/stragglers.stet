// Finds a small update outside the background that a moving picture there has left behind. Each
// frame takes the last one's place in line, so a key would otherwise stay behind it.

import ./area { Area }
import ./grid { Grid }
import ./lineup { Lineup }
import ./update { Serial, Update }

pub type Stragglers {
  // Those up to this serial have gone, or had to wait when they were tried.
  passed: Serial = 0,

  // Those of the newest draw outside, and of the newest copy that was queued as pixels.
  last_serial: Serial = 0,
  copy_serial: Serial = 0,

  // The area around the turns that have gone since it was last drawn on, and their oldest serial.
  sent: (Area, Serial)? = none,

  // What that serial was then. An older update has waited through a whole frame, so it's no part of
  // the picture, even if that's drawn as blocks that are just as small.
  redrawn_serial: Serial = 0,
}

pub fn Stragglers.new() -> Stragglers { Stragglers {} }

// Call this for a draw that's outside the background.
pub fn Stragglers.count_draw(edit self, drawn: Area, serial: Serial) {
  @last_serial = serial
  if @sent is some((area, oldest)) and area.overlaps(drawn) {
    (@sent, @redrawn_serial) = (none, max(@redrawn_serial, oldest))
  }
}

// Call this when the copy that was just drawn is queued as pixels.
pub fn Stragglers.count_copy_as_pixels(edit self) { @copy_serial = @last_serial }

// Counts a turn that no straggler went ahead of.
pub fn Stragglers.count_turn(edit self, turn: Update) {
  @sent = (turn.area.around(@sent?.0), min(turn.serial, @sent?.1 else turn.serial))
}

// Finds one that should go ahead of a picture. If it has to wait, `pass` it.
pub fn Stragglers.find(
  edit self,
  waiting: Lineup,
  grid: Grid,
  background: Area,
  picture: Update,
) -> Update? {
  // Pixels that may stand in for a copy give way to later updates too, as the copy would have.
  var serial = if not grid.cuts(picture) {
    min(picture.serial, @redrawn_serial)
  } else if picture.serial <= @copy_serial {
    @last_serial
  } else {
    picture.serial
  }

  if serial <= @passed { return none }
  var oldest: Update? = none
  for update in waiting.updates() {
    if not (@passed < update.serial <= serial) or update.serial == picture.serial { continue }
    if grid.cuts(update) or background.contains(update.area) or update.reads(background) {
      continue
    }

    // One that has waited through a frame will do. Ahead of a large picture, the oldest goes, since
    // the rest may be another video's blocks.
    if not grid.cuts(picture) { return update }
    (oldest, serial) = (update, update.serial - 1)
  }

  if oldest is none { @passed = serial }
  oldest
}

pub fn Stragglers.pass(edit self, update: Update) { @passed = update.serial }
