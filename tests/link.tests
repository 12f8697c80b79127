import ../sendqueue { Link, Queue, Viewer }
import ./helpers { counting, rect }

test "a link carries its rate, however finely time is cut" {
  step = each(100us, 7ms, 350ms)
  var queue = Queue(100, 100), viewer = Viewer(100, 100), link = Link(1500), carried = 0
  queue.put(rect(0, 0, 100, 100), counting(1, 10_000))
  for _ in 0..700_000 / step.micros() { carried += link.run(step, edit queue, edit viewer) }
  expect carried == 1050 and viewer.is_mid_update()

  expect link.run(1h, edit queue, edit viewer) == 40_013 - 1050
  expect queue.is_drained() and viewer.screen.pixels == counting(1, 10_000)
}

test "a link keeps its part of a byte when its rate changes" {
  var queue = Queue(8, 8), viewer = Viewer(8, 8), link = Link(1)
  queue.fill(rect(0, 0, 8, 8), 1)
  for (time, rate, carried) in [(500ms, 1, 0), (1s, 0, 0), (500ms, 3, 2)] {
    link.bytes_per_second = rate
    expect link.run(time, edit queue, edit viewer) == carried
  }

  _ = link.run(1h, edit queue, edit viewer)
  expect viewer.screen.pixels == queue.source.pixels
}

test "idle time isn't saved up" {
  var queue = Queue(8, 8), viewer = Viewer(8, 8), link = Link(10)
  expect link.run(1h + 90ms, edit queue, edit viewer) == 0
  queue.fill(rect(0, 0, 8, 8), 1)
  expect link.run(190ms, edit queue, edit viewer) == 1
}

test "a stalled link carries nothing, and the fastest carries everything" {
  var queue = Queue(8, 8), viewer = Viewer(8, 8), link = Link(0)
  queue.fill(rect(0, 0, 8, 8), 1)
  expect link.run(1h, edit queue, edit viewer) == 0
  link.bytes_per_second = 1 << 56
  expect link.run(Duration.from_ms(Int.max_value()), edit queue, edit viewer) == 13
}

test "a viewer of another size is reported" {
  var queue = Queue(8, 8), viewer = Viewer(9, 8), link = Link(1000)
  queue.refresh()
  expect link.run(1s, edit queue, edit viewer) fails :other_screen_size
}
