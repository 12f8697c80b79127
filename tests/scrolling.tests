// A refresh in pieces comes to an end under any scrolling that the link could easily carry alone.

import random
import ../sendqueue { Options, PieceSize, Point, Rect }
import ./helpers { parse, rect }
import ./wired { Wired, small }

// A window that moves by a line at a time. Its lines are rows, or columns if it scrolls sideways.
data Scroller {
  window: Rect,
  is_sideways: Bool,
  is_backward: Bool,

  // A scroll may be one copy or several, and a new line may be one block or several.
  lines_per_copy: Int,
  glyph_size: Int,
}

// Returns some of the window's lines, counted from the side that they leave by.
fn Scroller.lines(self, first: Int, count: Int) -> Rect {
  start = if @is_backward { @line_count() - first - count } else { first }
  if @is_sideways {
    Rect { ..@window, x: @window.x + start, width: count }
  } else {
    Rect { ..@window, y: @window.y + start, height: count }
  }
}

fn Scroller.line_count(self) -> Int {
  if @is_sideways { @window.width } else { @window.height }
}

fn Scroller.scroll(self, edit wired: Wired) {
  last = @line_count() - 1
  for first in 0..last by @lines_per_copy {
    count = min(@lines_per_copy, last - first)
    to = @lines(first, count)
    wired.queue.copy_rect(@lines(first + 1, count), Point { x: to.x, y: to.y })
  }

  line = @lines(last, 1)
  for y in 0..line.height by @glyph_size {
    for x in 0..line.width by @glyph_size {
      (width, height) = (min(@glyph_size, line.width - x), min(@glyph_size, line.height - y))
      wired.put(rect(line.x + x, line.y + y, width, height))
    }
  }
}

test "a refresh ends under any scrolling that takes a small part of the link" (seed: u32) {
  scroll_during_refresh(seed)
}

fn scroll_during_refresh(seed: u32) {
  var rng = random.new(seed)
  (width, height) = (rng.between(60, 80), rng.between(60, 80))
  margin = if rng.chance(0.5) { 0 } else { rng.below(20) }
  scroller = Scroller {
    window: rect(rng.below(margin + 1), rng.below(margin + 1), width - margin, height - margin),
    is_sideways: rng.chance(0.3),
    is_backward: rng.chance(0.5),
    lines_per_copy: if rng.chance(0.7) { 80 } else { rng.between(10, 30) },
    glyph_size: if rng.chance(0.5) { 80 } else { rng.between(4, 10) },
  }

  // With nothing else to send, this is what one scroll costs.
  piece_size: PieceSize = rng.between(100, 300)
  var alone = Wired(Options { piece_size }, width, height)
  scroller.scroll(edit alone)
  (bytes, updates) = (alone.queue.unsent_bytes(), alone.finish().size)

  // The smallest limits only have room for a few scrolls.
  options = Options {
    max_updates: if rng.chance(0.5) { 4096 } else { 60 + updates * rng.between(4, 10) },
    max_bytes: if rng.chance(0.5) { none } else { some(bytes * rng.between(10, 40)) },
    pointer_radius: 2,
    piece_size,
  }

  var wired = Wired(options, width, height)
  if rng.chance(0.5) {
    wired.queue.move_pointer(Point { x: rng.below(width), y: rng.below(height) })
  }

  wired.put(rect(0, 0, width, height))
  wired.queue.refresh()
  refresh_size = wired.queue.unsent_bytes()
  wired.carry(if rng.chance(0.5) { 0 } else { rng.below(refresh_size) })
  speed = bytes * rng.between(5, 10)
  while not wired.queue.is_drained() {
    expect wired.stream.size < 4 * refresh_size
    scroller.scroll(edit wired)
    wired.carry(speed)
  }

  _ = wired.finish()
}

// Returns an 8 by 8 screen whose first six tiles have gone, in a refresh that the limits made due.
fn refreshing(is_second: Bool) -> Wired {
  var wired = Wired(Options { ..small, max_updates: 20 }, 8, 8)
  wired.put(rect(0, 0, 8, 8))
  if is_second { wired.queue.refresh() }
  for n in 0..21 { wired.put(rect(n % 8, n / 8, 1, 1)) }
  wired.carry(6 * 29)
  wired
}

test "once a draw has made a second refresh due, a copy only sends the pixels that it has to" {
  is_second = each(false, true)
  var wired = refreshing(is_second)
  wired.queue.copy_rect(rect(0, 1, 8, 7), Point { x: 0, y: 0 })
  _ = wired.finish()
  draws = parse(wired.stream)[6..]
  copies = draws.filter(draw => draw is :copy_rect(_, _)).map(draw => draw.target())
  expect copies
    == if is_second { [rect(0, 0, 8, 1), rect(0, 1, 4, 1), rect(0, 2, 4, 1)] } else { [] }
  if is_second {
    pixels = draws[10..].filter(draw => draw is :put(_, _)).map(draw => draw.target())
    expect pixels == [rect(4, 1, 4, 1), rect(0, 3, 4, 1)]
  }
}

test "the backlog then shares the link with the refresh, while it's more than half full" {
  var wired = refreshing(is_second: true)
  wired.queue.copy_rect(rect(0, 7, 1, 1), Point { x: 7, y: 0 })
  for n in 0..13 { wired.put(rect(n % 7, n / 7, 1, 1)) }
  expect wired.finish()[6..15].map(area => area.width) == [2, 1, 1, 2, 1, 1, 2, 2, 2]
}
