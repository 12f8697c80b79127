// The updates that haven't begun sending, in an order that gives the right picture.

import ./area { Area }
import ./pool { Pool }
import ./region { Region }
import ./screen { Pixel }
import ./update { Update }
import ./wire

pub type Backlog {
  max_updates: Size,
  max_bytes: Size,

  // There are spare slots, since trimming may split some updates before it drops others.
  slots: List<Update>,
  pub readonly size: Size = 0,

  // What the updates would take on the wire.
  pub readonly bytes: Size = 0,
  pub readonly pool: Pool,

  // Scratch space for `trim`.
  obsolete: Region,
}

const unused_slot = Update { area: Area.first_pixel(), paint: :fill(0) }

pub fn Backlog.new(max_updates: Size, max_bytes: Size) -> Backlog {
  Backlog {
    max_updates,
    max_bytes,
    slots: List.filled(2 * max_updates + 4, unused_slot),
    pool: Pool(max_bytes / wire.pixel_size),
    obsolete: Region(),
  }
}

pub fn Backlog.updates(self) -> [Update] { @slots[..@size] }

pub fn Backlog.clear(edit self) {
  @size = 0
  @bytes = 0
  @pool.clear()
}

// Adds an update, and trims those that it covers. If it's a block, its rows are copied from
// `buffer`. Returns false if the backlog would be too large, and then the caller has to clear it.
pub fn Backlog.add(edit self, update: Update, buffer: [Pixel]) -> Bool {
  inherited = @trim(update) else return false
  if @size >= @max_updates or @bytes + update.wire_size() > @max_bytes { return false }

  // Starting the pool over keeps a queue that isn't busy in the processor's cache.
  if @size == 0 { @pool.clear() }
  var stored = update
  if update.paint is :block(rows) {
    stored.paint = :block(@pool.store(update.area, rows, buffer, edit @slots[..@size]))
  }

  index = @place_for(update, inherited)
  @slots.copy_items(index, index + 1, @size - index)
  @slots[index] = stored
  @size += 1
  @bytes += update.wire_size()
  true
}

// A block's rows stay in the pool until the next `add`.
pub fn Backlog.remove(edit self, index: Size) -> Update {
  require index < @size

  update = @slots[index]
  @slots.copy_items(index + 1, index, @size - index - 1)
  @size -= 1
  @bytes -= update.wire_size()
  update
}

// Returns the first place from `wanted` on where a new update gives the same picture as at the
// back.
fn Backlog.place_for(self, update: Update, wanted: Size) -> Size {
  require wanted <= @size <= @slots.size

  claim wanted <= result <= @size
  claim every index in result..@size { not @slots[index].conflicts(update) }

  blocker = @slots[wanted..@size].find_last_where(other => other.conflicts(update))
  if blocker is some(offset) { wanted + offset + 1 } else { wanted }
}

// Cuts away what `newer` will paint over, unless a copy reads it first. A copy only needs the
// updates ahead of it, so this goes from the back to the front, and each copy that's left on the
// way protects its source.
//
// Returns the place of the oldest update that was dropped, or the back if none was. `newer` should
// inherit it, or an area that's redrawn faster than the link can send might never reach the front.
// Returns none if it runs out of slots.
fn Backlog.trim(edit self, newer: Update) -> Size? {
  @obsolete.reset(newer.area)
  if newer.source() is some(source) { @obsolete.remove(source) }

  // The place is counted from the back, where cuts that are nearer the front don't move it.
  var end = @size, behind_place: Size = 0
  while not @obsolete.is_empty() and @find_last_touching(newer.area, end) is some(index) {
    pieces_end = try @cut_out_obsolete(index)
    if pieces_end == index { behind_place = @size - index }
    for piece in @slots[index..pieces_end] {
      if piece.source() is some(source) { @obsolete.remove(source) }
    }

    end = index
  }

  @size - behind_place
}

// Finds the last update before `end` that draws on the area or reads it.
fn Backlog.find_last_touching(self, area: Area, end: Size) -> Size? {
  @slots[..end].find_last_where(update => update.area.overlaps(area) or update.reads(area))
}

// Replaces one update by its pieces that aren't obsolete. Returns the index that follows them, or
// none if it runs out of slots.
fn Backlog.cut_out_obsolete(edit self, index: Size) -> Size? {
  var end: Size = index + 1
  for number in 0..@obsolete.areas().size {
    hole = @obsolete.areas()[number]
    for at in reverse index..end {
      if not @slots[at].area.overlaps(hole) { continue }
      count = try @replace(at, @slots[at].without(hole))
      end = end + count - 1
    }
  }

  end
}

// Puts pieces in an update's place. Returns their count, or none if there are too few slots.
fn Backlog.replace(edit self, index: Size, pieces: [Update?; 4]) -> Size? {
  count = pieces.count(piece => piece is not none)
  if @size - 1 + count > @slots.size { return none }
  @bytes -= @slots[index].wire_size()
  if count != 1 {
    @slots.copy_items(index + 1, index + count, @size - index - 1)
  }

  @size = @size - 1 + count
  var at = index
  for piece in pieces {
    update = piece else continue
    @slots[at] = update
    @bytes += update.wire_size()
    at += 1
  }

  count
}
