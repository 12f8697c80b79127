// An update that's waiting to be sent.

import ./area { Area, Corner }
import ./screen { Pixel }
import ./wire { Header }

// Rows of pixels in a buffer. Each starts `stride` pixels after the one above it.
pub data Rows { start: Size, stride: u16 }

pub type Paint = fill(Pixel) | block(Rows) | copy_from(Corner)

pub data Update { area: Area, paint: Paint }
  where if paint is :copy_from(from) { area.moved_to(from) is not none }

// Returns one row of a block that's `width` pixels wide.
pub fn Rows.row(self, buffer: [Pixel], row: Size, width: Size) -> [Pixel] {
  buffer[@start + row * @stride..][..width]
}

pub fn Update.rows(self) -> Rows? {
  if @paint is :block(rows) { rows } else { none }
}

pub fn Update.wire_size(self) -> Size {
  if @paint is :block(_) { wire.size_with_pixels(@area) } else { wire.header_size }
}

pub fn Update.header(self) -> Header {
  Header {
    area: @area,
    kind: match @paint {
      :fill(color) => :fill(color)
      :block(_) => :block
      :copy_from(corner) => :copy_from(corner)
    },
  }
}

// Returns the part of the screen that a copy reads.
pub fn Update.source(self) -> Area? {
  if @paint is :copy_from(corner) { @area.moved_to(corner) } else { none }
}

pub fn Update.reads(self, area: Area) -> Bool {
  @source() is some(source) and source.overlaps(area)
}

// Whether the picture may depend on which of the two is drawn first.
pub fn Update.conflicts(self, other: Update) -> Bool {
  @area.overlaps(other.area) or @reads(other.area) or other.reads(@area)
}

// Returns updates that, in this order, draw all that this one does outside a hole. No pixels are
// moved, since a block's pieces are slices of its rows.
pub fn Update.without(self, hole: Area) -> [Update?; 4] {
  var pieces = @area.without(hole)

  // A copy may overlap its own source, as in a scroll. Starting from the side that it moves toward
  // keeps one piece from overwriting what the next has to read.
  if @paint is :copy_from(from) {
    if from.y < @area.top { pieces.swap(0, 3) }
    if from.x < @area.left { pieces.swap(1, 2) }
  }

  [@slice(pieces[0]), @slice(pieces[1]), @slice(pieces[2]), @slice(pieces[3])]
}

fn Update.slice(self, piece: Area?) -> Update? {
  area = try piece
  across = area.left - @area.left
  down = area.top - @area.top
  paint: Paint = match @paint {
    :fill(color) => :fill(color)
    :block(rows) => :block(Rows { ..rows, start: rows.start + Int(down) * rows.stride + across })
    :copy_from(from) => :copy_from(Corner { x: from.x + across, y: from.y + down })
  }

  Update { area, paint }
}
