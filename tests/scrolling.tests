// A refresh in pieces comes to an end under any scrolling that the link could easily carry alone.

import random
import ../sendqueue { Options, Point, Rect }
import ./helpers { rect }
import ./wired { Wired }

// A window that moves by a line at a time. Its lines are rows, or columns if it scrolls sideways.
data Scroller {
  window: Rect,
  is_sideways: Bool,
  is_backward: Bool,

  // A scroll may be one copy or several, and a new line may be one block or several.
  lines_per_copy: Int,
  glyph_size: Int,
}

// Returns some of the window's lines, counted from the side that they leave by.
fn Scroller.lines(self, first: Int, count: Int) -> Rect {
  start = if @is_backward { @line_count() - first - count } else { first }
  if @is_sideways {
    Rect { ..@window, x: @window.x + start, width: count }
  } else {
    Rect { ..@window, y: @window.y + start, height: count }
  }
}

fn Scroller.line_count(self) -> Int {
  if @is_sideways { @window.width } else { @window.height }
}

fn Scroller.scroll(self, edit wired: Wired) {
  last = @line_count() - 1
  for first in 0..last by @lines_per_copy {
    count = min(@lines_per_copy, last - first)
    to = @lines(first, count)
    wired.queue.copy_rect(@lines(first + 1, count), Point { x: to.x, y: to.y })
  }

  line = @lines(last, 1)
  for y in 0..line.height by @glyph_size {
    for x in 0..line.width by @glyph_size {
      (width, height) = (min(@glyph_size, line.width - x), min(@glyph_size, line.height - y))
      wired.put(rect(line.x + x, line.y + y, width, height))
    }
  }
}

test "a refresh ends under any scrolling that takes a small part of the link" (seed: u32) {
  scroll_during_refresh(seed)
}

fn scroll_during_refresh(seed: u32) {
  var rng = random.new(seed)
  (width, height) = (rng.between(60, 80), rng.between(60, 80))
  margin = if rng.chance(0.5) { 0 } else { rng.below(20) }
  scroller = Scroller {
    window: rect(rng.below(margin + 1), rng.below(margin + 1), width - margin, height - margin),
    is_sideways: rng.chance(0.3),
    is_backward: rng.chance(0.5),
    lines_per_copy: if rng.chance(0.7) { 80 } else { rng.between(10, 30) },
    glyph_size: if rng.chance(0.5) { 80 } else { rng.between(4, 10) },
  }

  // With nothing else to send, this is what one scroll costs.
  var alone = Wired(Options {}, width, height)
  scroller.scroll(edit alone)
  (bytes, updates) = (alone.queue.unsent_bytes(), alone.finish().size)

  // The smallest limits only have room for a few scrolls.
  options = Options {
    max_updates: if rng.chance(0.5) { 4096 } else { 60 + updates * rng.between(4, 10) },
    max_bytes: if rng.chance(0.5) { none } else { some(bytes * rng.between(10, 40)) },
    pointer_radius: 2,
    piece_size: rng.between(100, 300),
  }

  var wired = Wired(options, width, height)
  if rng.chance(0.5) {
    wired.queue.move_pointer(Point { x: rng.below(width), y: rng.below(height) })
  }

  wired.put(rect(0, 0, width, height))
  wired.queue.refresh()
  refresh_size = wired.queue.unsent_bytes()
  wired.carry(if rng.chance(0.5) { 0 } else { rng.below(refresh_size) })
  speed = bytes * rng.between(5, 10)
  while not wired.queue.is_drained() {
    expect wired.stream.size < 4 * refresh_size
    scroller.scroll(edit wired)
    wired.carry(speed)
  }

  _ = wired.finish()
}
