import ../sendqueue { Options, Point, Queue }
import ./helpers { counting, drain, draw_on, parse, rect, send_up_to, sent }
import ./plain { Draw }

test "updates that don't touch are sent as they were drawn" {
  draws: List<Draw> = [
    :fill(rect(0, 0, 2, 2), 7),
    :put(rect(3, 1, 2, 3), counting(1, 6)),
    :copy_rect(rect(3, 1, 2, 2), Point { x: 6, y: 5 }),
  ]

  var queue = Queue(8, 8)
  for draw in draws { draw_on(edit queue, draw) }
  expect queue.unsent_bytes() == 13 + 37 + 13
  expect sent(edit queue) == draws
}

test "a block can come from inside a wider picture" {
  var queue = Queue(8, 8)
  queue.put(rect(0, 0, 2, 2), counting(0, 16)[10..], stride: 4)
  expect sent(edit queue) == [:put(rect(0, 0, 2, 2), [10, 11, 14, 15])]
}

test "a rectangle that isn't on the screen is refused" {
  far = Int.max_value()
  bad = each(
    rect(-1, 0, 2, 2),
    rect(7, 0, 2, 2),
    rect(0, 7, 2, 2),
    rect(4, 4, -1, 2),
    rect(far, far, far, far),
    rect(1, 1, 1, far),
    rect(0, Int.min_value(), 1, 1),
  )

  var queue = Queue(8, 8)
  expect queue.fill(bad, 1) fails :off_screen(bad)
  expect queue.put(bad, [1, 2, 3, 4]) fails :off_screen(bad)
  expect queue.copy_rect(bad, Point { x: 0, y: 0 }) fails :off_screen(_)
  expect queue.copy_rect(rect(0, 0, 2, 2), Point { x: 7, y: far }) fails :off_screen(_)
  expect queue.copy_rect(rect(0, 0, 0, 2), Point { x: 9, y: 0 }) fails :off_screen(_)
  expect queue.is_drained() and queue.source.pixels.all(pixel => pixel == 0)
}

test "a block with the wrong number of pixels is refused" {
  (count, stride) = each((3, none), (5, none), (4, some(1)), (4, some(3)), (4, some(1 << 56)))
  var queue = Queue(8, 8)
  expect queue.put(rect(0, 0, 2, 2), counting(1, count), stride) fails :wrong_pixel_count
  expect queue.is_drained() and queue.source.pixels.all(pixel => pixel == 0)
}

test "drawing nothing sends nothing" {
  var queue = Queue(8, 8)
  queue.fill(rect(8, 0, 0, 8), 1)
  queue.put(rect(2, 2, 3, 0), [])
  queue.copy_rect(rect(1, 1, 0, 4), Point { x: 2, y: 2 })
  queue.copy_rect(rect(1, 1, 4, 4), Point { x: 1, y: 1 })
  expect queue.is_drained() and drain(edit queue) == []
}

test "one update or one byte too many turns the backlog into one refresh" {
  var queue = Queue(
    4,
    1,
    each(Options { max_updates: 2 }, Options { max_bytes: 26 }, Options { max_bytes: 38 }),
  )

  for x in 0..2 { queue.fill(rect(x, 0, 1, 1), 5) }
  expect not queue.is_refresh_due
  queue.fill(rect(2, 0, 1, 1), 6)
  expect queue.is_refresh_due

  // The refresh hasn't begun, so it takes in this copy too.
  queue.copy_rect(rect(0, 0, 3, 1), Point { x: 1, y: 0 })
  stream = drain(edit queue)
  expect stream[0] == 4 and parse(stream) == [:put(rect(0, 0, 4, 1), [5, 5, 5, 6])]
}

test "by default, a backlog never costs more than a refresh" {
  var queue = Queue(4, 4)
  queue.put(rect(0, 0, 4, 4), counting(1, 16))
  expect not queue.is_refresh_due
  queue.copy_rect(rect(0, 0, 1, 1), Point { x: 1, y: 1 })
  expect queue.is_refresh_due and queue.unsent_bytes() == 13 + 64
}

test "an update that has begun is finished, whatever comes next" {
  var queue = Queue(4, 4)
  queue.put(rect(0, 0, 4, 4), counting(1, 16))
  if each(false, true) { queue.refresh() }
  start = send_up_to(edit queue, each(1, 13, 30, 76))
  queue.put(rect(0, 0, 4, 4), counting(100, 16))
  if each(false, true) { queue.refresh() }
  expect parse(start + drain(edit queue))
    == [:put(rect(0, 0, 4, 4), counting(1, 16)), :put(rect(0, 0, 4, 4), counting(100, 16))]
}

test "a backlog that stays just under its limit reuses its memory" {
  var queue = Queue(40, 1, Options { max_bytes: 3 * 53 })
  for n in 0..50 {
    queue.put(rect(n % 4 * 10, 0, 10, 1), counting(10 * n, 10))
    if n >= 2 {
      expect parse(send_up_to(edit queue, 53))
        == [:put(rect((n - 2) % 4 * 10, 0, 10, 1), counting(10 * (n - 2), 10))]
    }
  }
}
