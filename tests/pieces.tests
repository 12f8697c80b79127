// With a piece size, a large block goes in pieces.

import ../sendqueue { Options, PieceSize, Point }
import ./helpers { parse, rect }
import ./wired { Wired, screen, small }

const window = rect(100, 50, 1200, 800)

expect PieceSize.of(17) is not none and PieceSize.of(16) is none and PieceSize.of(-1) is none

test "a large block's pieces add under 1%, and take the bytes promised wherever the pointer goes" {
  var wired = Wired()
  wired.put(window)
  promised = wired.queue.unsent_bytes()
  wired.carry(100_000)
  wired.queue.move_pointer(each(none, some(Point { x: 700, y: 450 })))
  _ = wired.finish()
  expect promised <= 3_878_400 and wired.stream.size == promised
}

test "with no piece size, a large block is one update" {
  var wired = Wired(Options {})
  wired.put(window)
  expect wired.finish() == [window] and wired.stream.size == 3_840_013
}

test "a block that fits goes whole, and so does any fill or copy" {
  var wired = Wired()
  wired.put(rect(0, 0, 1000, 4))
  expect wired.queue.unsent_bytes() == 16_013
  _ = wired.finish()
  wired.queue.fill(screen, 7)
  expect wired.queue.unsent_bytes() == 13
  _ = wired.finish()
  wired.queue.copy_rect(window, Point { x: 0, y: 0 })
  expect wired.finish() == [rect(0, 0, 1000, 4), screen, rect(0, 0, 1200, 800)]
}

test "a block of just the piece size fits, and one pixel more doesn't" {
  var wired = Wired(small, 8, 8)
  wired.put(rect(1, 0, 4, 1))
  wired.put(rect(1, 1, 5, 1))
  expect wired.finish() == [rect(1, 0, 4, 1), rect(1, 1, 1, 1), rect(2, 1, 2, 1), rect(4, 1, 2, 1)]
}

test "a slice that a draw leaves goes whole if it fits" {
  var wired = Wired(small, 8, 8)
  wired.put(rect(0, 0, 4, 4))
  wired.carry(29)
  wired.queue.fill(rect(0, 0, 4, 3), 7)
  expect wired.finish()[1..] == [rect(0, 0, 4, 3), rect(0, 3, 4, 1)]
}

test "a key at the pointer waits only for the piece that has begun" {
  key = rect(1500, 900, 8, 16)
  var wired = Wired()
  wired.queue.move_pointer(Point { x: 1500, y: 900 })
  wired.put(window)
  wired.carry(1000)
  wired.put(key)
  wired.carry(16_908)
  expect wired.shows(key)
  _ = wired.finish()
}

test "the piece that has begun is finished, and the rest of its picture is trimmed" {
  var wired = Wired(), undisturbed = Wired()
  wired.put(window)
  wired.carry(1000)
  wired.queue.fill(window, 7)
  expect wired.queue.unsent_bytes() <= 16_396
  _ = wired.finish()
  undisturbed.put(window)
  undisturbed.carry(wired.stream.size - 13)
  expect parse(wired.stream) == parse(undisturbed.stream) + [:fill(window, 7)]
}

test "a copy protects the rest of a picture that has begun" {
  video = rect(100, 100, 640, 360)
  var wired = Wired()
  wired.queue.move_pointer(Point { x: 100, y: 100 })
  wired.put(video)
  wired.queue.copy_rect(video, Point { x: 1000, y: 600 })
  wired.carry(1000)
  wired.queue.fill(video, 7)
  _ = wired.finish()
}

test "a piece near the pointer goes ahead alone, and the next follows the pointer" {
  var wired = Wired(small, 8, 8)
  wired.put(rect(0, 0, 8, 8))
  for (x, y) in [(5, 5), (2, 7)] {
    wired.queue.move_pointer(Point { x, y })
    wired.carry(29)
  }

  expect wired.finish()[..3] == [rect(4, 4, 2, 2), rect(2, 6, 2, 2), rect(0, 0, 2, 2)]
}

test "a near piece doesn't wait for a copy that only holds up other pieces" {
  var wired = Wired(Options { ..small, pointer_radius: 1 }, 8, 8)
  wired.queue.copy_rect(rect(0, 0, 4, 4), Point { x: 4, y: 0 })
  wired.put(rect(0, 0, 4, 8))
  wired.queue.move_pointer(Point { x: 0, y: 4 })
  expect wired.finish()[..3] == [rect(0, 4, 2, 2), rect(4, 0, 4, 4), rect(0, 2, 2, 2)]
}

test "a near copy takes ahead only the pieces that it reads" {
  var wired = Wired(Options { ..small, pointer_radius: 1 }, 10, 8)
  wired.put(rect(0, 0, 8, 8))
  wired.queue.copy_rect(rect(3, 4, 2, 1), Point { x: 8, y: 0 })
  wired.queue.move_pointer(Point { x: 9, y: 0 })
  expect wired.finish()[..3] == [rect(2, 4, 2, 2), rect(4, 4, 2, 2), rect(8, 0, 2, 1)]
}

test "the smallest pieces are single pixels, even if the backlog may hold only one update" {
  options = Options { piece_size: 17, max_updates: each(4096, 1), pointer_radius: 0 }
  var wired = Wired(options, 3, 2)
  wired.queue.move_pointer(each(none, some(Point { x: 1, y: 1 })))
  wired.put(rect(0, 0, 3, 2))
  expect not wired.queue.is_refresh_due and wired.queue.unsent_bytes() == 102
  expect wired.finish().size == 6
}

test "when there's no place for a piece's slices, the oldest update goes on from its corner" {
  var wired = Wired(Options { piece_size: 17, max_updates: 1, pointer_radius: 0 }, 9, 9)
  wired.put(rect(0, 0, 9, 9))
  for y in [1, 5] {
    wired.queue.move_pointer(Point { x: 4, y })
    wired.carry(17)
  }

  // The second would leave seven slices for six places. It goes once two slices have.
  areas = wired.finish()
  expect areas[..2] == [rect(4, 1, 1, 1), rect(0, 0, 1, 1)]
  expect areas.find(rect(4, 5, 1, 1)) == 1 + 9 + 4
}

test "the pointer's area of a whole screen comes first, and again when the pointer moves" {
  var wired = Wired()
  middle = wired.point_at(960, 540)
  wired.put(screen)
  expect not wired.queue.is_refresh_due
  if each(false, true) { wired.queue.refresh() }
  wired.carry(250_000)
  expect wired.shows(middle)
  wired.carry(1_000_000)
  corner = wired.point_at(1800, 1000)
  wired.carry(270_000)
  expect wired.shows(corner)
  _ = wired.finish()
}

test "the head start is two pictures of the pointer's tiles, and then it gets half of the link" {
  var wired = Wired(small, 8, 8)
  wired.queue.move_pointer(Point { x: 7, y: 7 })
  for _ in 0..8 {
    wired.put(rect(0, 0, 8, 8))
    wired.carry(29)
  }

  expect wired.finish()[..8].map(area => area.x) == [6, 6, 0, 6, 2, 6, 4, 6]
}

test "the pieces of a video near the pointer take turns, and so does a key beside it" {
  key = rect(7, 11, 1, 1)
  var wired = Wired(Options { ..small, pointer_radius: 2 }, 12, 12)
  wired.queue.move_pointer(Point { x: 9, y: 9 })
  for frame in 0..6 {
    wired.put(rect(0, 0, 12, 8))
    if frame == 0 { wired.put(key) }
    wired.carry(if frame == 3 { 17 } else { 29 })
  }

  tiles = [6, 8, 10].map(x => rect(x, 6, 2, 2))
  expect wired.finish()[..6] == tiles + [key] + tiles[..2]
}
