// What's done for an area whose update is still held up when the rest of the round is over.

import random
import ../sendqueue { Options, PieceSize, Point, Queue, Rect }
import ./helpers { counting, drain, draw_on, parse, rect, roomy, send_one, send_up_to, sent }
import ./plain { Draw }

const video = rect(0, 0, 2, 2)
const mirror = Draw.copy_rect(video, Point { x: 4, y: 4 })

fn frame(number: Int) -> Draw { :put(video, counting(10 * number, 4)) }

// Draws a scene some times, and returns the one update that's sent after each.
fn sent_during(edit queue: Queue, frames: Int, scene: fn(Int) -> List<Draw>) -> List<Draw> {
  var stream = List<u8>()
  for number in 0..frames {
    for draw in scene(number) { draw_on(edit queue, draw) }
    stream.extend(send_one(edit queue))
  }

  parse(stream)
}

test "an overdue copy stays queued, and goes after the frame that it needs" {
  var queue = Queue(8, 8, roomy)
  expect sent_during(edit queue, 6, n => [frame(n), mirror])
    == [frame(0), frame(1), mirror, frame(3), frame(4), mirror]
}

test "while an area is overdue, only the copies that it's waiting for are left whole" {
  elsewhere = Draw.copy_rect(rect(7, 7, 1, 1), Point { x: 7, y: 0 })
  cover = Draw.fill(rect(0, 0, 8, 8), 1)
  var queue = Queue(8, 8, roomy)
  _ = sent_during(edit queue, 2, n => [frame(n), mirror] + [elsewhere].repeat(n))
  for draw in [frame(2), mirror, cover] { draw_on(edit queue, draw) }
  expect sent(edit queue) == [mirror, cover]
}

// Returns a queue whose video is starved, since each frame was held up by a new copy of its corner.
fn starved() -> Queue {
  corner = Draw.copy_rect(rect(0, 0, 1, 1), Point { x: 4, y: 4 })
  var queue = Queue(8, 8, roomy)
  draws = sent_during(edit queue, 4, n => [corner, frame(n)])
  expect draws.all(draw => draw.target().width == 1)
  queue
}

test "what a copy reads from a starved area is sent as pixels, and the rest as a copy" {
  var queue = starved()
  queue.copy_rect(rect(1, 1, 2, 1), Point { x: 6, y: 6 })
  expect sent(edit queue).last_items(2)
    == [:copy_rect(rect(2, 1, 1, 1), Point { x: 7, y: 6 }), :put(rect(6, 6, 1, 1), [33])]
}

test "what a copy draws on a starved area is sent as pixels, and the rest as a copy" {
  var queue = starved()
  queue.copy_rect(rect(6, 6, 2, 1), Point { x: 1, y: 1 })
  draws = sent(edit queue)
  expect draws.has(:put(rect(1, 1, 1, 1), [0]))
  expect draws.has(:copy_rect(rect(7, 6, 1, 1), Point { x: 2, y: 1 }))
}

test "a fill is split at the edge of a starved area, and stays a fill" {
  var queue = starved()
  queue.fill(rect(0, 0, 3, 2), 9)
  draws = sent(edit queue)
  expect draws.has(:fill(video, 9)) and draws.has(:fill(rect(2, 0, 1, 2), 9))
}

test "once the starved area has been sent, a copy is a copy again" {
  var queue = starved()
  queue.fill(rect(7, 7, 1, 1), 9)
  while parse(send_one(edit queue)) != [frame(3)] { expect not queue.is_drained() }
  draw_on(edit queue, mirror)
  expect sent(edit queue) == [:fill(rect(7, 7, 1, 1), 9), mirror]
}

test "a scroll or a drag on a link that keeps up costs 13 bytes for each copy" (seed: u32) {
  is_drag = each(false, true)
  var rng = random.new(seed), queue = Queue(40, 40), window = rect(10, 10, 20, 20), lag = 0
  var stream = List<u8>()
  for _ in 0..100 {
    (across, down) = (rng.between(-1, 1), rng.between(-1, 1))
    to = Point { x: (window.x + across).clamp(0, 20), y: (window.y + down).clamp(0, 20) }
    draws: List<Draw> = if is_drag {
      [:copy_rect(window, to)] + exposed(window, to)
    } else {
      [:copy_rect(rect(10, 11, 20, 19), Point { x: 10, y: 10 }), :fill(rect(10, 29, 20, 1), 1)]
    }

    window = Rect { ..window, x: to.x, y: to.y }
    for draw in draws {
      draw_on(edit queue, draw)

      // The link carries as much as is drawn, but falls up to five draws behind.
      behind = rng.below(min(lag + 13, 5 * 13) + 1)
      stream.extend(send_up_to(edit queue, lag + 13 - behind))
      lag = behind
    }
  }

  expect parse(stream + drain(edit queue)).all(draw => draw is not :put(_, _))
}

// Returns fills for the background that a window leaves as it moves by at most a pixel each way.
fn exposed(window: Rect, to: Point) -> List<Draw> {
  x = if to.x > window.x { window.x } else { to.x + window.width }
  y = if to.y > window.y { window.y } else { to.y + window.height }
  [
    :fill(Rect { ..window, x, width: (to.x - window.x).abs() }, 1),
    :fill(Rect { ..window, y, height: (to.y - window.y).abs() }, 1),
  ]
}

test "a draw trims an overdue copy, unless it covers all of it and is too large for a key" {
  piece_size: PieceSize? = each(none, some(29))
  cover = each(rect(4, 4, 1, 1), rect(4, 5, 4, 3), rect(4, 4, 2, 2), rect(4, 4, 3, 2))
  var queue = Queue(8, 8, Options { ..roomy, piece_size })
  _ = sent_during(edit queue, 2, n => [frame(n), mirror])
  queue.fill(cover, 1)
  expect sent(edit queue).has(mirror)
    == (cover.width == 3 or (cover.width == 2 and piece_size is none))
}
