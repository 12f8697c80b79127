// What's done for an area whose update is still held up when the rest of the round is over.

import ../sendqueue { Point, Queue }
import ./helpers { counting, draw_on, parse, rect, roomy, send_one, sent }
import ./plain { Draw }

const video = rect(0, 0, 2, 2)
const mirror = Draw.copy_rect(video, Point { x: 4, y: 4 })

fn frame(number: Int) -> Draw { :put(video, counting(10 * number, 4)) }

// Draws a scene some times, and returns the one update that's sent after each.
fn sent_during(edit queue: Queue, frames: Int, scene: fn(Int) -> List<Draw>) -> List<Draw> {
  var stream = List<u8>()
  for number in 0..frames {
    for draw in scene(number) { draw_on(edit queue, draw) }
    stream.extend(send_one(edit queue))
  }

  parse(stream)
}

test "an overdue copy stays queued, and goes after the frame that it needs" {
  var queue = Queue(8, 8, roomy)
  expect sent_during(edit queue, 6, n => [frame(n), mirror])
    == [frame(0), frame(1), mirror, frame(3), frame(4), mirror]
}

test "while an area is overdue, only the copies that it's waiting for are left whole" {
  elsewhere = Draw.copy_rect(rect(7, 7, 1, 1), Point { x: 7, y: 0 })
  cover = Draw.fill(rect(0, 0, 8, 8), 1)
  var queue = Queue(8, 8, roomy)
  _ = sent_during(edit queue, 2, n => [frame(n), mirror] + [elsewhere].repeat(n))
  for draw in [frame(2), mirror, cover] { draw_on(edit queue, draw) }
  expect sent(edit queue) == [mirror, cover]
}
