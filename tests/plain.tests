// A slow and obvious screen, which shares no code with the package's, and random drawing to try.

import random
import ../src/area { Point, Rect }

pub type Draw = fill(Rect, u32) | put(Rect, List<u32>) | copy_rect(Rect, Point)

pub data PlainScreen { width: Int, height: Int, pixels: List<u32> }

pub fn PlainScreen.new(width: Int, height: Int) -> PlainScreen {
  PlainScreen { width, height, pixels: List.filled(width * height, u32(0)) }
}

pub fn PlainScreen.draw(edit self, draw: Draw) {
  before = copy @pixels
  rect = draw.target()
  for row in 0..rect.height {
    for column in 0..rect.width {
      @pixels[(rect.y + row) * @width + rect.x + column] = match draw {
        :fill(_, color) => color
        :put(_, pixels) => pixels[row * rect.width + column]
        :copy_rect(from, _) => before[(from.y + row) * @width + from.x + column]
      }
    }
  }
}

// Returns the rectangle that's drawn on.
pub fn Draw.target(self) -> Rect {
  match self {
    :fill(rect, _) | :put(rect, _) => rect
    :copy_rect(from, to) => Rect { ..from, x: to.x, y: to.y }
  }
}

pub fn overlap(a: Rect, b: Rect) -> Bool {
  max(a.x, b.x) < min(a.x + a.width, b.x + b.width)
    and max(a.y, b.y) < min(a.y + a.height, b.y + b.height)
}

// Whether a draw paints on an area or reads it.
pub fn touches(draw: Draw, area: Rect) -> Bool {
  overlap(draw.target(), area) or (draw is :copy_rect(from, _) and overlap(from, area))
}

pub fn random_rect(edit rng: random.Rng, width: Int, height: Int) -> Rect {
  // Half of them are small, or else few would survive the next draw.
  divisor = if rng.chance(0.5) { 3 } else { 1 }
  across = 1 + rng.below(width.ceil_div(divisor))
  down = 1 + rng.below(height.ceil_div(divisor))
  x = rng.below(width - across + 1)
  Rect { x, y: rng.below(height - down + 1), width: across, height: down }
}

// Colors are random too, so a pixel that ends up in the wrong place is noticed.
pub fn random_draw(edit rng: random.Rng, width: Int, height: Int) -> Draw {
  rect = random_rect(edit rng, width, height)
  match rng.below(3) {
    0 => :fill(rect, u32.wrap(rng.next()))
    1 => :put(rect, List.filled_by(rect.width * rect.height, _ => u32.wrap(rng.next())))
    else => {
      x = rng.below(width - rect.width + 1)
      :copy_rect(rect, Point { x, y: rng.below(height - rect.height + 1) })
    }
  }
}
