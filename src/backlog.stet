// The updates that haven't begun sending, in an order that gives the right picture.

import ./area { Area }
import ./pool { Pool }
import ./screen { Pixel }
import ./update { Update }
import ./wire

pub type Backlog {
  max_updates: Size,
  max_bytes: Size,
  slots: List<Update>,
  pub readonly size: Size = 0,

  // What the updates would take on the wire.
  pub readonly bytes: Size = 0,
  pub readonly pool: Pool,
}

const unused_slot = Update { area: Area { left: 0, top: 0, right: 1, bottom: 1 }, paint: :fill(0) }

pub fn Backlog.new(max_updates: Size, max_bytes: Size) -> Backlog {
  Backlog {
    max_updates,
    max_bytes,
    slots: List.filled(max_updates, unused_slot),
    pool: Pool(max_bytes / wire.pixel_size),
  }
}

pub fn Backlog.updates(self) -> [Update] { @slots[..@size] }

pub fn Backlog.clear(edit self) {
  @size = 0
  @bytes = 0
  @pool.clear()
}

// Adds an update. If it's a block, its rows are copied from `buffer`. Returns false if the backlog
// would be too large, and then the caller has to clear it.
pub fn Backlog.add(edit self, update: Update, buffer: [Pixel]) -> Bool {
  if @size >= @max_updates or @bytes + update.wire_size() > @max_bytes { return false }

  // Starting the pool over keeps a queue that isn't busy in the processor's cache.
  if @size == 0 { @pool.clear() }
  var stored = update
  if update.paint is :block(rows) {
    stored.paint = :block(@pool.store(update.area, rows, buffer, edit @slots[..@size]))
  }

  @slots[@size] = stored
  @size += 1
  @bytes += update.wire_size()
  true
}

// A block's rows stay in the pool until the next `add`.
pub fn Backlog.remove(edit self, index: Size) -> Update {
  require index < @size

  update = @slots[index]
  @slots.copy_items(index + 1, index, @size - index - 1)
  @size -= 1
  @bytes -= update.wire_size()
  update
}
