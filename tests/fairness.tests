// A link that can't keep up must not leave part of the screen frozen for good.

import ../sendqueue { Options, Point, Queue }
import ./helpers { counting, parse, rect, roomy, send_up_to, sent }
import ./plain { Draw }

test "two videos share a link that can only send one frame in three" {
  videos = [rect(0, 0, 2, 2), rect(4, 4, 2, 2)]
  var queue = Queue(8, 8, roomy), stream = List<u8>()
  for frame in 0..30 {
    for video in videos { queue.put(video, counting(frame, 4)) }
    if frame % 3 == 0 { stream.extend(send_up_to(edit queue, 29)) }
  }

  expect parse(stream).map(draw => draw.target()) == videos.repeat(5)
}

test "an update that takes another's place still waits for a copy that reads its area" {
  moved = Draw.copy_rect(rect(2, 0, 1, 1), Point { x: 7, y: 7 })
  var queue = Queue(8, 8, roomy)
  queue.fill(rect(0, 0, 1, 1), 1)
  queue.copy_rect(rect(2, 0, 1, 1), Point { x: 7, y: 7 })
  queue.fill(rect(5, 5, 1, 1), 2)
  queue.fill(rect(0, 0, 3, 1), 3)
  expect sent(edit queue) == [moved, :fill(rect(0, 0, 3, 1), 3), :fill(rect(5, 5, 1, 1), 2)]
}
