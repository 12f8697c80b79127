// With a piece size, a refresh goes in pieces, and drawing goes on meanwhile.

import ../sendqueue { Options, Point, Rect }
import ./helpers { parse, rect }
import ./wired { Wired, screen, small }

// Returns an 8 by 8 screen that's been drawn on, with a refresh of 16 tiles due.
fn refreshing(options: Options = small) -> Wired {
  var wired = Wired(options, 8, 8)
  wired.put(rect(0, 0, 8, 8))
  wired.queue.refresh()
  wired
}

fn tile(number: Int) -> Rect { rect(number % 4 * 2, number / 4 * 2, 2, 2) }

test "a refresh goes as ordinary blocks, and is due until the last has begun" {
  var wired = refreshing()
  wired.carry(15 * 29)
  expect wired.queue.is_refresh_due
  wired.carry(1)
  expect not wired.queue.is_refresh_due
  expect wired.finish() == List.filled_by(16, tile)
  expect wired.stream.chunks(29).all(piece => piece[0] == 2)
}

test "a refresh in the smallest pieces has a header for each pixel" {
  var wired = Wired(Options { piece_size: 17, max_updates: each(4096, 1, 0) }, 3, 2)
  wired.queue.refresh()
  expect wired.queue.unsent_bytes() == 102 and wired.finish().size == 6
}

test "a refresh that fits goes whole" {
  var wired = refreshing(Options { piece_size: 13 + 4 * 64 })
  expect wired.finish() == [rect(0, 0, 8, 8)] and wired.stream[0] == 4
}

test "a fill of the whole screen drops all of a refresh, every time" {
  var wired = Wired()
  for color in 1..4 {
    wired.queue.refresh()
    wired.queue.fill(screen, u32(color))
    expect wired.queue.unsent_bytes() == 13 and not wired.queue.is_refresh_due
  }

  _ = wired.finish()
}

test "a draw drops just the pieces that it wholly covers" {
  cover = rect(1, 1, 5, 4)
  var wired = refreshing()
  wired.queue.fill(cover, 7)
  expect wired.queue.unsent_bytes() == 14 * 29 + 13

  // The fill takes the turn of the first piece that it dropped.
  tiles = List.filled_by(16, tile)
  expect wired.finish() == tiles[..5] + [cover] + tiles[7..]
}

test "a key at the pointer goes ahead of a refresh" {
  key = rect(1500, 900, 8, 16)
  var wired = Wired()
  _ = wired.point_at(1500, 900)
  wired.queue.refresh()
  wired.carry(each(1000, 1_000_000))
  wired.put(key)
  wired.carry(16_908)
  expect wired.shows(key) and wired.queue.is_refresh_due
  _ = wired.finish()
}

test "copies give the right picture, whether or not the refresh has sent what they read" {
  var wired = Wired()
  _ = wired.point_at(100, 100)
  wired.put(screen)
  wired.queue.refresh()
  wired.carry(500_000)
  wired.queue.copy_rect(rect(1200, 700, 400, 300), Point { x: 50, y: 50 })
  wired.queue.copy_rect(rect(0, 0, 200, 200), Point { x: 1500, y: 800 })
  _ = wired.finish()
}

test "a copy stays a copy unless it reads a piece that's waiting" {
  height = each(2, 3)
  var wired = refreshing()
  wired.carry(4 * 29)
  wired.queue.copy_rect(rect(0, 0, 1, height), Point { x: 5, y: 5 })
  _ = wired.finish()
  expect parse(wired.stream).any(draw => draw is :copy_rect(_, _)) == (height == 2)
}

test "the limits don't count a refresh, and another is due when the draws pass them" {
  limits = each(Options { ..small, max_updates: 2 }, Options { ..small, max_bytes: 26 })
  var wired = refreshing(limits)
  wired.carry(4 * 29)
  for x in 0..2 { wired.queue.fill(rect(x, 0, 1, 1), 7) }
  expect wired.queue.unsent_bytes() == 12 * 29 + 26
  wired.queue.fill(rect(2, 0, 1, 1), 7)
  expect wired.queue.unsent_bytes() == 16 * 29
  _ = wired.finish()
}

test "another refresh goes on from where the first had got to" {
  var wired = refreshing()
  for _ in 0..20 {
    wired.carry(29)
    wired.queue.refresh()
  }

  expect wired.finish() == List.filled_by(36, n => tile(n % 16))
}

test "a piece keeps its turn if a draw drops it after each refresh" {
  height = each(6, 8)
  var wired = refreshing()
  for _ in 0..16 {
    wired.carry(29)
    wired.queue.refresh()
    wired.put(rect(0, 0, 8, height))
  }

  expect wired.finish()[..16] == List.filled_by(16, tile)
}

test "the pieces near the pointer take turns, however often a refresh is due" {
  var wired = refreshing(Options { ..small, pointer_radius: 1 })
  wired.queue.move_pointer(Point { x: 4, y: 4 })
  for _ in 0..6 {
    wired.carry(29)
    wired.queue.refresh()
  }

  expect wired.finish()[..6] == [5, 6, 9, 10, 5, 6].map(tile)
}

test "no draw drops the refresh that ends a late round, and it ends though drawing goes on" {
  whole = rect(0, 0, 400, 2)
  var wired = Wired(Options { max_bytes: 4000, piece_size: 1613 }, 400, 2), columns = 0

  // Each frame is cut so that it adds only one column to what the round has sent.
  while not wired.queue.is_refresh_due {
    columns += 1
    wired.put(whole)
    wired.put(rect(columns, 0, 400 - columns, 2))
    wired.carry(if wired.queue.is_refresh_due { 0 } else { 13 + 4 * 2 * columns })
  }

  for left in [2, 1, 0] {
    wired.queue.fill(whole, 7)
    expect wired.queue.unsent_bytes() == left * 1613 + 13
    wired.carry(1613)
  }

  wired.queue.refresh()
  wired.queue.fill(whole, 8)
  expect wired.queue.unsent_bytes() == 13
  _ = wired.finish()
}

test "a refresh ends under a window that keeps scrolling" {
  (height, max_bytes) = each((5, none), (8, some(2 * 269)))
  var wired = refreshing(Options { ..small, max_bytes })
  wired.queue.move_pointer(each(none, some(Point { x: 3, y: 6 })))
  for _ in 0..30 {
    wired.queue.copy_rect(rect(0, 1, 8, height - 1), Point { x: 0, y: 0 })
    wired.put(rect(0, height - 1, 8, 1))
    wired.carry(5 * 29)
  }

  expect wired.queue.is_drained()
  _ = wired.finish()
}
