// A link that can't keep up must not leave part of the screen frozen for good.

import ../sendqueue { Options, Point, Queue, Rect, Viewer }
import ./helpers { counting, drain, draw_on, parse, rect, roomy, send_one, send_up_to, sent }
import ./plain { Draw }

test "two videos share a link that can only send one frame in three" {
  videos = [rect(0, 0, 2, 2), rect(4, 4, 2, 2)]
  var queue = Queue(8, 8, roomy), stream = List<u8>()
  for frame in 0..30 {
    for video in videos { queue.put(video, counting(frame, 4)) }
    if frame % 3 == 0 { stream.extend(send_up_to(edit queue, 29)) }
  }

  expect parse(stream).map(draw => draw.target()) == videos.repeat(5)
}

test "a video with a subtitle doesn't freeze the rest of the screen, or its own lower part" {
  var queue = Queue(8, 8, roomy), viewer = Viewer(8, 8)
  for frame in 1..=30 {
    queue.put(rect(0, 0, 3, 3), counting(frame, 9))
    queue.fill(rect(1, 1, 1, 1), 77)
    if frame == 1 { queue.fill(rect(7, 7, 1, 1), 99) }

    // The link has time for one row of each frame.
    viewer.receive(send_up_to(edit queue, 25))
  }

  expect viewer.screen.get(7, 7) == 99
  expect viewer.screen.get(1, 1) != 0 and viewer.screen.get(0, 2) != 0
}

test "the slices of a video take turns, with or without the pointer over them" {
  var queue = Queue(3, 3, roomy), turns = List<Rect>()
  queue.move_pointer(each(none, some(Point { x: 1, y: 1 })))
  for frame in 0..10 {
    queue.fill(rect(0, 0, 3, 3), u32(frame))
    queue.fill(rect(1, 1, 1, 1), 77)
    turns.push(parse(send_up_to(edit queue, 13))[0].target())
  }

  slices = [rect(0, 0, 3, 1), rect(0, 1, 1, 1), rect(2, 1, 1, 1), rect(0, 2, 3, 1)]
  expect turns == (slices[..] + [rect(1, 1, 1, 1)]).repeat(2)
}

test "a window that scrolls faster than the link is neither frozen nor refreshed" {
  lines = each(4, 100)
  bytes_per_line = each(10, 40)
  is_sideways = each(false, true)
  var queue = Queue(100, 100, Options { max_bytes: 128 * lines }), viewer = Viewer(100, 100)
  var seen = List.filled(lines, u32(0))
  for line in 1..=30 * lines {
    queue.copy_rect(strip(1, lines - 1, is_sideways), Point { x: 0, y: 0 })
    queue.put(strip(lines - 1, 1, is_sideways), List.filled(4, u32(line)))
    viewer.receive(send_up_to(edit queue, bytes_per_line))
    expect not queue.is_refresh_due
    if line % (10 * lines) == 0 {
      shown =
        List.filled_by(lines, n => viewer.screen.pixels[if is_sideways { n } else { 100 * n }])
      for n in 0..lines { expect shown[n] > seen[n] }
      seen = shown
    }
  }
}

// Returns some lines of a window, each of 4 pixels.
fn strip(first: Int, count: Int, is_sideways: Bool) -> Rect {
  if is_sideways { rect(first, 0, count, 4) } else { rect(0, first, 4, count) }
}

// Returns a queue in which a round has begun, with these draws still to be sent.
fn mid_round(draws: [Draw]) -> Queue {
  var queue = Queue(8, 8, roomy)
  queue.fill(rect(7, 0, 1, 1), 1)
  for draw in draws { draw_on(edit queue, draw) }
  _ = send_up_to(edit queue, 13)
  queue
}

test "all of an area keeps its turn when its update is cut" {
  behind = Draw.fill(rect(5, 5, 1, 1), 2)
  var queue = mid_round([:fill(rect(0, 0, 3, 1), 1), behind])
  queue.fill(rect(1, 0, 1, 1), 3)
  expect sent(edit queue)
    == [:fill(rect(0, 0, 1, 1), 1), :fill(rect(2, 0, 1, 1), 1), :fill(rect(1, 0, 1, 1), 3), behind]
}

test "a round gives a turn to every update that was waiting, however many there are" {
  count = each(2, 300, 4094)
  var queue = Queue(200, 200), waiting = List<Draw>()
  for n in 0..count {
    waiting.push(:fill(rect(2 * (n % 100), n / 100, 2, 1), 1))
    draw_on(edit queue, waiting[n])
  }

  _ = send_one(edit queue)

  // The last one's right half is redrawn, behind an update that has to wait for the next round.
  last = waiting[count - 1].target()
  newcomer = Draw.fill(rect(199, 199, 1, 1), 2)
  redrawn = Draw.fill(rect(last.x + 1, last.y, 1, 1), 3)
  for draw in [newcomer, redrawn] { draw_on(edit queue, draw) }
  expect sent(edit queue)
    == waiting[1..count - 1] + [:fill(rect(last.x, last.y, 1, 1), 1), redrawn, newcomer]
}

test "a round trims as usual, unless a scroll covers a copy" {
  moved = Draw.copy_rect(rect(5, 5, 1, 1), Point { x: 0, y: 0 })
  scroll = Draw.copy_rect(rect(0, 1, 1, 2), Point { x: 0, y: 0 })
  dot = Draw.fill(rect(0, 0, 1, 1), 2)
  older = each(moved, dot)
  newer = each(moved, dot, scroll)
  var queue = mid_round([older])
  draw_on(edit queue, newer)
  expect sent(edit queue)
    == if older == moved and newer == scroll { [older, newer] } else { [newer] }
}

test "sending a newer update uses up all of the turns under it" {
  spot = rect(0, 0, 1, 1)
  behind = Draw.fill(rect(3, 3, 1, 1), 4)
  var queue =
    mid_round([:fill(spot, 2), :copy_rect(spot, Point { x: 1, y: 0 }), :fill(spot, 3), behind])
  queue.fill(rect(0, 0, 2, 1), 5)
  expect parse(send_one(edit queue)) == [:fill(rect(0, 0, 2, 1), 5)]
  queue.fill(spot, 6)
  expect sent(edit queue) == [behind, :fill(spot, 6)]
}

test "a refresh ends the round" {
  first = Draw.fill(rect(0, 0, 1, 1), 1)
  second = Draw.fill(rect(5, 5, 1, 1), 2)
  var queue = mid_round([second, first])
  queue.refresh()
  _ = drain(edit queue)
  for draw in [first, second] { draw_on(edit queue, draw) }
  expect sent(edit queue) == [first, second]
}

test "a video's turns don't use up the pointer's head start" {
  key = Draw.fill(rect(7, 7, 1, 1), 99)
  var queue = Queue(8, 8, Options { max_bytes: 10 * 13, pointer_radius: 0 })
  queue.move_pointer(Point { x: 7, y: 7 })
  for frame in 0..50 {
    queue.fill(rect(0, 0, 3, 3), u32(frame))
    queue.fill(rect(1, 1, 1, 1), 77)
    draw_on(edit queue, key)
    expect parse(send_up_to(edit queue, 2 * 13))[0] == key
  }
}

test "an update that replaces several takes the place of the oldest" {
  between = Draw.fill(rect(5, 5, 1, 1), 2)
  cover = each(
    Draw.fill(rect(0, 0, 2, 1), 4),
    :put(rect(0, 0, 2, 1), [4, 5]),
    :copy_rect(rect(6, 0, 2, 1), Point { x: 0, y: 0 }),
  )

  behind = each(List<Draw>(), [Draw.fill(rect(7, 7, 1, 1), 5)])
  var queue = Queue(8, 8, roomy)
  for draw in [:fill(rect(0, 0, 1, 1), 1), between, :fill(rect(1, 0, 1, 1), 3)] {
    draw_on(edit queue, draw)
  }

  for draw in behind { draw_on(edit queue, draw) }
  draw_on(edit queue, cover)
  expect sent(edit queue) == [cover, between] + behind
}

test "an update that only trims another goes to the back" {
  between = Draw.fill(rect(5, 5, 1, 1), 2)
  cover = Draw.fill(rect(0, 0, 1, 1), 3)
  var queue = Queue(8, 8, roomy)
  for draw in [:fill(rect(0, 0, 2, 1), 1), between, cover] { draw_on(edit queue, draw) }
  expect sent(edit queue) == [:fill(rect(1, 0, 1, 1), 1), between, cover]
}

test "an update that takes another's place still waits for a copy that reads its area" {
  moved = Draw.copy_rect(rect(2, 0, 1, 1), Point { x: 7, y: 7 })
  var queue = Queue(8, 8, roomy)
  queue.fill(rect(0, 0, 1, 1), 1)
  queue.copy_rect(rect(2, 0, 1, 1), Point { x: 7, y: 7 })
  queue.fill(rect(5, 5, 1, 1), 2)
  queue.fill(rect(0, 0, 3, 1), 3)
  expect sent(edit queue) == [moved, :fill(rect(0, 0, 3, 1), 3), :fill(rect(5, 5, 1, 1), 2)]
}

test "a video under the pointer doesn't freeze the rest of the screen" {
  video = rect(0, 0, 2, 2)
  message = rect(7, 7, 1, 1)
  var queue = Queue(8, 8, Options { max_bytes: 5 * 29, pointer_radius: 1 })
  queue.move_pointer(Point { x: 0, y: 0 })

  // The second time shows that the pointer gets its whole head start again after a drain.
  for _ in 0..2 {
    queue.fill(message, 1)
    var stream = List<u8>()
    for frame in 0..8 {
      queue.put(video, counting(frame, 4))
      stream.extend(send_up_to(edit queue, 29))
    }

    draws = parse(stream + drain(edit queue))
    expect draws.find_where(draw => draw.target() == message) == 5
  }
}

test "once its head start is used up, the pointer's area gets half of the link" {
  var queue = Queue(20, 2, Options { max_bytes: 20 * 13, pointer_radius: 0 }), stream = List<u8>()
  queue.move_pointer(Point { x: 0, y: 0 })
  for x in 0..10 { queue.fill(rect(x, 1, 1, 1), 1) }
  for color in 0..30 {
    queue.fill(rect(0, 0, 1, 1), u32(color))
    stream.extend(send_up_to(edit queue, 13))
  }

  expect parse(stream).map(draw => draw.target().y) == [0].repeat(20) + [1, 0].repeat(5)
}
