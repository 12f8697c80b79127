// A refresh in pieces comes to an end under any scrolling that the link could easily carry alone.

import random
import ../sendqueue { Options, PieceSize, Point, Rect }
import ./helpers { parse, rect }
import ./wired { Wired, small }

// A window that moves by a line at a time. Its lines are rows, or columns if it scrolls sideways.
data Scroller {
  window: Rect,
  is_sideways: Bool,
  is_backward: Bool,

  // A scroll may be one copy or several, and a new line may be one block or several.
  lines_per_copy: Int,
  glyph_size: Int,
}

// Returns some of the window's lines, counted from the side that they leave by.
fn Scroller.lines(self, first: Int, count: Int) -> Rect {
  start = if @is_backward { @line_count() - first - count } else { first }
  if @is_sideways {
    Rect { ..@window, x: @window.x + start, width: count }
  } else {
    Rect { ..@window, y: @window.y + start, height: count }
  }
}

fn Scroller.line_count(self) -> Int {
  if @is_sideways { @window.width } else { @window.height }
}

fn Scroller.scroll(self, edit wired: Wired) {
  last = @line_count() - 1
  for first in 0..last by @lines_per_copy {
    count = min(@lines_per_copy, last - first)
    to = @lines(first, count)
    wired.queue.copy_rect(@lines(first + 1, count), Point { x: to.x, y: to.y })
  }

  line = @lines(last, 1)
  for y in 0..line.height by @glyph_size {
    for x in 0..line.width by @glyph_size {
      (width, height) = (min(@glyph_size, line.width - x), min(@glyph_size, line.height - y))
      wired.put(rect(line.x + x, line.y + y, width, height))
    }
  }
}

test "a refresh ends under any scrolling that takes a small part of the link" (seed: u32) {
  scroll_during_refresh(seed)
}

fn scroll_during_refresh(seed: u32) {
  var rng = random.new(seed)
  (width, height) = (rng.between(60, 80), rng.between(60, 80))
  margin = if rng.chance(0.5) { 0 } else { rng.below(20) }
  scroller = Scroller {
    window: rect(rng.below(margin + 1), rng.below(margin + 1), width - margin, height - margin),
    is_sideways: rng.chance(0.3),
    is_backward: rng.chance(0.5),
    lines_per_copy: if rng.chance(0.7) { 80 } else { rng.between(10, 30) },
    glyph_size: if rng.chance(0.5) { 80 } else { rng.between(4, 10) },
  }

  // With nothing else to send, this is what one scroll costs.
  piece_size: PieceSize = rng.between(100, 300)
  var alone = Wired(Options { piece_size }, width, height)
  scroller.scroll(edit alone)
  (bytes, updates) = (alone.queue.unsent_bytes(), alone.finish().size)

  // The smallest limits only have room for a few scrolls.
  options = Options {
    max_updates: if rng.chance(0.5) { 4096 } else { 60 + updates * rng.between(4, 10) },
    max_bytes: if rng.chance(0.5) { none } else { some(bytes * rng.between(10, 40)) },
    pointer_radius: 2,
    piece_size,
  }

  var wired = Wired(options, width, height)
  if rng.chance(0.5) {
    wired.queue.move_pointer(Point { x: rng.below(width), y: rng.below(height) })
  }

  wired.put(rect(0, 0, width, height))
  wired.queue.refresh()
  refresh_size = wired.queue.unsent_bytes()
  wired.carry(if rng.chance(0.5) { 0 } else { rng.below(refresh_size) })
  speed = bytes * rng.between(5, 10)
  while not wired.queue.is_drained() {
    expect wired.stream.size < 4 * refresh_size
    scroller.scroll(edit wired)
    wired.carry(speed)
  }

  _ = wired.finish()
}

// Puts single pixels, row by row from the top left corner.
fn put_dots(edit wired: Wired, count: Int, per_row: Int) {
  for n in 0..count { wired.put(rect(n % per_row, n / per_row, 1, 1)) }
}

// Returns an 8 by 8 screen whose first six tiles have gone, in a refresh that the limits made due.
fn refreshing(is_second: Bool) -> Wired {
  var wired = Wired(Options { ..small, max_updates: 20 }, 8, 8)
  wired.put(rect(0, 0, 8, 8))
  if is_second { wired.queue.refresh() }
  put_dots(edit wired, 21, per_row: 8)
  wired.carry(6 * 29)
  wired
}

test "once a draw has made a second refresh due, a copy only sends the pixels that it has to" {
  is_second = each(false, true)
  var wired = refreshing(is_second)
  wired.queue.copy_rect(rect(0, 1, 8, 7), Point { x: 0, y: 0 })
  _ = wired.finish()
  draws = parse(wired.stream)[6..]
  copies = draws.filter(draw => draw is :copy_rect(_, _)).map(draw => draw.target())
  expect copies
    == if is_second { [rect(0, 0, 8, 1), rect(0, 1, 4, 1), rect(0, 2, 4, 1)] } else { [] }
  if is_second {
    pixels = draws[10..].filter(draw => draw is :put(_, _)).map(draw => draw.target())
    expect pixels == [rect(4, 1, 4, 1), rect(0, 3, 4, 1)]
  }
}

type Interlude = overflow | ask_again | overflow_and_drain

test "only a draw's second refresh makes copies go in parts, and only until the queue drains" {
  interlude = each(Interlude.all)
  var wired = Wired(Options { max_updates: 20, max_bytes: 20_000, piece_size: 29 }, 8, 8)
  wired.queue.refresh()
  match interlude {
    :overflow => put_dots(edit wired, 21, per_row: 8)
    :ask_again => wired.queue.refresh()
    :overflow_and_drain => {
      put_dots(edit wired, 21, per_row: 8)
      _ = wired.finish()
      wired.queue.refresh()
    }
  }

  wired.carry(6 * 29)
  wired.queue.copy_rect(rect(0, 1, 8, 7), Point { x: 0, y: 0 })
  unsent = wired.queue.unsent_bytes()
  _ = wired.finish()
  copies = parse(wired.stream).count(draw => draw is :copy_rect(_, _))
  expect (unsent, copies) == if interlude is :overflow { (387, 3) } else { (548, 0) }
}

test "after a copy in parts, a backlog over half of max_updates shares the link with the refresh" {
  var wired = refreshing(is_second: true)
  wired.queue.copy_rect(rect(0, 7, 1, 1), Point { x: 7, y: 0 })
  put_dots(edit wired, 13, per_row: 7)
  expect wired.finish()[6..15].map(area => area.width) == [2, 1, 1, 2, 1, 1, 2, 2, 2]
}

test "after a copy in parts, a backlog over half of max_bytes shares the link with the refresh" {
  var wired = Wired(Options { max_bytes: 340, piece_size: 29 }, 8, 8)
  wired.queue.refresh()
  put_dots(edit wired, 21, per_row: 8)
  wired.carry(6 * 29)
  wired.queue.copy_rect(rect(0, 7, 1, 1), Point { x: 7, y: 0 })
  put_dots(edit wired, 13, per_row: 7)
  expect wired.finish()[6..15].map(area => area.width) == [2, 1, 1, 2, 1, 1, 2, 2, 2]
}

test "the last resort doesn't give way to a backlog that's over half full" {
  var wired = Wired(Options { max_updates: 20, max_bytes: 4000, piece_size: 1613 }, 400, 2)
  wired.queue.refresh()
  for x in 0..=20 { wired.queue.fill(rect(x, 0, 1, 1), 7) }
  wired.queue.copy_rect(rect(0, 0, 1, 1), Point { x: 1, y: 1 })
  wired.queue.fill(rect(0, 0, 1, 1), 8)
  wired.carry(2 * 1613)

  // Each frame is cut so that it adds only one column to what the round has sent.
  for columns in 1..=59 {
    wired.put(rect(0, 0, 400, 2))
    wired.put(rect(columns, 0, 400 - columns, 2))
    wired.carry(13 + 8 * columns)
  }

  expect not wired.queue.is_refresh_due
  dots = List.filled_by(13, x => rect(x, 0, 1, 1))
  for dot in dots { wired.queue.fill(dot, 9) }
  expect wired.queue.is_refresh_due and wired.queue.unsent_bytes() == 3382
  last = wired.finish().last_items(14)
  expect last[..2] == [rect(0, 0, 200, 2), rect(200, 0, 200, 2)] and last[2..] == dots[1..]
}
