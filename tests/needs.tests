// Covered pixels are kept only while a queued copy still needs them.

import ../sendqueue { Point, Queue, Rect, Viewer }
import ./helpers { counting, drain, rect }

fn put_picture(edit queue: Queue, area: Rect) {
  queue.put(area, counting(1, area.width * area.height))
}

fn expect_same_picture(edit queue: Queue) {
  var viewer = Viewer(1920, 1080)
  viewer.receive(drain(edit queue))
  is_same = viewer.screen.pixels == queue.source.pixels
  expect is_same
}

test "a page that's scrolled and then cleared in strips costs only the strips" {
  var queue = Queue(1920, 1080)
  put_picture(edit queue, rect(100, 100, 1200, 800))
  queue.copy_rect(rect(100, 100, 1200, 784), Point { x: 100, y: 116 })
  for i in 0..50 { queue.fill(rect(100, 100 + 16 * i, 1200, 16), 7) }
  expect queue.unsent_bytes() == 650
  expect_same_picture(edit queue)
}

test "a covered block goes as the copy of it is covered, unless another copy needs it" {
  is_copied_twice = each(false, true)
  video = rect(100, 100, 640, 360)
  var queue = Queue(1920, 1080), unsent = List<Int>()
  put_picture(edit queue, video)
  queue.copy_rect(video, Point { x: 1000, y: 600 })
  if is_copied_twice { queue.copy_rect(video, Point { x: 1000, y: 100 }) }
  for cover in [video, rect(1000, 600, 640, 180), rect(1000, 780, 640, 180)] {
    queue.fill(cover, 7)
    unsent.push(queue.unsent_bytes())
  }

  expect unsent
    == if is_copied_twice { [921_652, 921_665, 921_665] } else { [921_639, 460_852, 39] }
  expect_same_picture(edit queue)
}

test "covering the end of a chain of copies frees all of it" {
  var queue = Queue(1920, 1080)
  put_picture(edit queue, rect(0, 0, 640, 360))
  for x in [0, 640] {
    queue.copy_rect(rect(x, 0, 640, 360), Point { x: x + 640, y: 0 })
    queue.fill(rect(x, 0, 640, 360), 7)
  }

  queue.fill(rect(1280, 0, 640, 360), 7)
  expect queue.unsent_bytes() == 39
  expect_same_picture(edit queue)
}
