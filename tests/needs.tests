// Covered pixels are kept only while a queued copy still needs them.

import ../sendqueue { Options, Point, Queue }
import ./helpers { counting, drain, draw_on, parse, rect, roomy, send_up_to, sent }
import ./plain { Draw }
import ./wired { Wired }

test "a page that's scrolled and then cleared in strips costs only the strips" {
  var wired = Wired(Options {})
  wired.put(rect(100, 100, 1200, 800))
  wired.queue.copy_rect(rect(100, 100, 1200, 784), Point { x: 100, y: 116 })
  for i in 0..50 { wired.queue.fill(rect(100, 100 + 16 * i, 1200, 16), 7) }
  expect wired.queue.unsent_bytes() == 650
  _ = wired.finish()
}

test "a covered block goes as the copy of it is covered, unless another copy needs it" {
  is_copied_twice = each(false, true)
  video = rect(100, 100, 640, 360)
  var wired = Wired(Options {}), unsent = List<Int>()
  wired.put(video)
  wired.queue.copy_rect(video, Point { x: 1000, y: 600 })
  if is_copied_twice { wired.queue.copy_rect(video, Point { x: 1000, y: 100 }) }
  for cover in [video, rect(1000, 600, 640, 180), rect(1000, 780, 640, 180)] {
    wired.queue.fill(cover, 7)
    unsent.push(wired.queue.unsent_bytes())
  }

  expect unsent
    == if is_copied_twice { [921_652, 921_665, 921_665] } else { [921_639, 460_852, 39] }
  _ = wired.finish()
}

test "covering the end of a chain of copies frees all of it" {
  var wired = Wired(Options {})
  wired.put(rect(0, 0, 640, 360))
  for x in [0, 640] {
    wired.queue.copy_rect(rect(x, 0, 640, 360), Point { x: x + 640, y: 0 })
    wired.queue.fill(rect(x, 0, 640, 360), 7)
  }

  wired.queue.fill(rect(1280, 0, 640, 360), 7)
  expect wired.queue.unsent_bytes() == 39
  _ = wired.finish()
}

test "covering the end of a chain of 400 copies frees it, even if it goes back and forth" {
  places = each(2, 401)
  var queue = Queue(401, 1, roomy)
  queue.put(rect(0, 0, 1, 1), [5])
  for hop in 0..400 {
    queue.copy_rect(rect(hop % places, 0, 1, 1), Point { x: (hop + 1) % places, y: 0 })
    queue.fill(rect(hop % places, 0, 1, 1), 7)
  }

  queue.fill(rect(400 % places, 0, 1, 1), 7)
  expect queue.unsent_bytes() == 13 * places
}

test "one draw frees the scattered sources of 200 copies" {
  var queue = Queue(400, 2, roomy)
  for n in 0..200 {
    queue.put(rect(2 * n, 0, 1, 1), [5])
    queue.copy_rect(rect(2 * n, 0, 1, 1), Point { x: n, y: 1 })
    queue.fill(rect(2 * n, 0, 1, 1), 7)
  }

  queue.fill(rect(0, 1, 200, 1), 7)
  expect queue.unsent_bytes() == 13 * 201
}

test "a block that has begun sending is finished, though its copy is dropped" {
  block = Draw.put(rect(0, 0, 2, 2), counting(1, 4))
  covers = [Draw.fill(rect(0, 0, 2, 2), 7), :fill(rect(4, 4, 2, 2), 8)]
  var queue = Queue(8, 8, roomy)
  draw_on(edit queue, block)
  queue.copy_rect(rect(0, 0, 2, 2), Point { x: 4, y: 4 })
  start = send_up_to(edit queue, 14)
  for cover in covers { draw_on(edit queue, cover) }
  expect parse(start + drain(edit queue)) == [block, covers[1], covers[0]]
}

test "the limits count what's left once a copy's pixels have gone" {
  var queue = Queue(8, 8, Options { max_bytes: 13 + 4 * 16 + 2 * 13 })
  queue.put(rect(0, 0, 4, 4), counting(1, 16))
  queue.copy_rect(rect(0, 0, 4, 4), Point { x: 4, y: 4 })
  queue.fill(rect(0, 0, 4, 4), 7)
  queue.put(rect(4, 4, 4, 4), counting(1, 16))
  expect not queue.is_refresh_due
}

test "an update takes the place of the copy that it replaces, as that copy's pixels go" {
  between = Draw.fill(rect(7, 0, 1, 1), 2)
  over_source = Draw.fill(rect(1, 0, 1, 1), 3)
  over_copy = Draw.fill(rect(5, 5, 1, 1), 4)
  var queue = Queue(8, 8, roomy)
  queue.fill(rect(0, 0, 3, 1), 1)
  queue.copy_rect(rect(1, 0, 1, 1), Point { x: 5, y: 5 })
  for draw in [between, over_source, over_copy] { draw_on(edit queue, draw) }
  expect sent(edit queue)
    == [:fill(rect(0, 0, 1, 1), 1), :fill(rect(2, 0, 1, 1), 1), over_copy, between, over_source]
}
