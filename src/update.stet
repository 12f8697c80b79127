// An update that's waiting to be sent.

import ./area { Area, Corner }
import ./screen { Pixel }
import ./wire { Header }

// Rows of pixels in a buffer. Each starts `stride` pixels after the one above it.
pub data Rows { start: Size, stride: u16 }

pub type Paint = fill(Pixel) | block(Rows) | copy_from(Corner)
pub data Update { area: Area, paint: Paint }

// Returns one row of a block that's `width` pixels wide.
pub fn Rows.row(self, buffer: [Pixel], row: Size, width: Size) -> [Pixel] {
  buffer[@start + row * @stride..][..width]
}

pub fn Update.rows(self) -> Rows? {
  if @paint is :block(rows) { rows } else { none }
}

pub fn Update.wire_size(self) -> Size {
  if @paint is :block(_) { wire.size_with_pixels(@area) } else { wire.header_size }
}

pub fn Update.header(self) -> Header {
  Header {
    area: @area,
    kind: match @paint {
      :fill(color) => :fill(color)
      :block(_) => :block
      :copy_from(corner) => :copy_from(corner)
    },
  }
}
