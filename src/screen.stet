// A frame buffer. The source and the viewer each have one.

import ./area { Area, Corner }

// The package never looks inside a pixel, so any format of up to 32 bits will do.
pub type Pixel = u32

// A screen's width or height. The wire format has 16 bits for a coordinate.
pub type Side = Int where 1 <= it <= 0xffff

// The pixels are stored row by row, from the top.
pub type Screen {
  pub readonly width: Side,
  pub readonly height: Side,
  pub readonly pixels: List<Pixel>,
} where pixels.size == width * height

// Every pixel starts as 0.
pub fn Screen.new(width: Side, height: Side) -> Screen {
  claim result.width == width and result.height == height
  claim every x: Int {
    every y: Int { result.at(x, y) == 0 }
  }

  Screen { width, height, pixels: List.filled(width * height, Pixel(0)) }
}

// Returns none for a point that's off the screen.
pub fn Screen.get(self, x: Int, y: Int) -> Pixel? {
  claim result == if @area().has(x, y) { some(@at(x, y)) } else { none }

  if 0 <= x < @width and 0 <= y < @height { @pixels[y * @width + x] } else { none }
}

// A pixel's color, or 0 for a point that's off the screen.
internal spec fn Screen.at(self, x: Int, y: Int) -> Pixel {
  if 0 <= x < @width and 0 <= y < @height { pixel_at(@pixels, y * @width + x) } else { 0 }
}

internal spec fn pixel_at(pixels: [Pixel], index: Int) -> Pixel { pixels.get(index) else 0 }

internal fn Screen.area(self) -> Area {
  Area { left: 0, top: 0, right: u16(@width), bottom: u16(@height) }
}

// Returns one row of an area, counted from the area's top.
internal fn Screen.row(self, area: Area, row: Size) -> edit [Pixel] {
  require area.right <= @width, area.top + row < @height

  start = (area.top + row) * @width + area.left
  @pixels[start..start + area.width()]
}

internal simd fn Screen.fill(edit self, area: Area, color: Pixel) {
  proved require @area().contains(area)

  claim every x: Int {
    every y: Int {
      @at(x, y) == if area.has(x, y) { color } else { (old self).at(x, y) }
    }
  }

  for row in 0..area.height() {
    invariant every x: Int {
      every y: Int {
        @at(x, y) == if area.has(x, y) and y < area.top + row { color } else { (old self).at(x, y) }
      }
    }

    @row(area, row).fill(color)
  }
}

// Each row of `pixels` starts `stride` pixels after the one above it.
internal fn Screen.put(edit self, area: Area, pixels: [Pixel], stride: Size) {
  proved require @area().contains(area)
  proved require (area.height() - 1) * stride + area.width() <= pixels.size

  claim every x: Int {
    every y: Int {
      @at(x, y)
        == if area.has(x, y) {
          pixel_at(pixels, (y - area.top) * stride + x - area.left)
        } else {
          (old self).at(x, y)
        }
    }
  }

  for row in 0..area.height() {
    invariant every x: Int {
      every y: Int {
        @at(x, y)
          == if area.has(x, y) and y < area.top + row {
            pixel_at(pixels, (y - area.top) * stride + x - area.left)
          } else {
            (old self).at(x, y)
          }
      }
    }

    @row(area, row).copy_from(pixels[row * stride..][..area.width()])
  }
}

// The two places may overlap. `to` gets what was at `from` before the call.
internal fn Screen.copy_area(edit self, from: Corner, to: Area) {
  proved require @area().contains(to)
  proved require from.x + to.width() <= @width and from.y + to.height() <= @height

  claim every x: Int {
    every y: Int {
      @at(x, y)
        == if to.has(x, y) {
          (old self).at(x - to.left + from.x, y - to.top + from.y)
        } else {
          (old self).at(x, y)
        }
    }
  }

  for step in 0..to.height() {
    invariant every x: Int {
      every y: Int {
        @at(x, y)
          == if to.has(x, y)
              and if from.y < to.top { y >= to.bottom - step } else { y < to.top + step } {
                (old self).at(x - to.left + from.x, y - to.top + from.y)
              } else {
                (old self).at(x, y)
              }
      }
    }

    // A copy downward starts at the bottom, so that each row is read before it's overwritten.
    row = if from.y < to.top { to.height() - 1 - step } else { step }
    @pixels.copy_items(
      (from.y + row) * @width + from.x,
      (to.top + row) * @width + to.left,
      to.width(),
    )
  }
}
