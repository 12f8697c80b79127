// Types a key at the pointer once a second, while a log scrolls under three badges faster than the
// link can carry it. With pieces, each key has to show within half a second, though the log may
// cause refreshes.

import sendqueue { Link, Options, Point, Queue, Rect, Viewer }

const tick = 40ms
const ticks_per_key = 25
const key = Rect { x: 1500, y: 900, width: 8, height: 16 }

fn put(edit queue: Queue, rect: Rect, edit color: u32) {
  color += 1
  queue.put(rect, List.filled(rect.width * rect.height, color))
}

// Returns the longest that a key took to show.
fn longest_wait(options: Options) -> Duration {
  var queue = Queue(1920, 1080, options), viewer = Viewer(1920, 1080), link = Link(1_250_000)
  var color: u32 = 0, longest = 0s
  queue.move_pointer(Point { x: key.x, y: key.y })
  for now in 0..20 * ticks_per_key {
    queue.copy_rect(Rect { x: 100, y: 116, width: 1200, height: 784 }, Point { x: 100, y: 100 })
    put(edit queue, Rect { x: 100, y: 884, width: 1200, height: 16 }, edit color)
    for (x, y) in [(200, 150), (600, 400), (1000, 650)] {
      put(edit queue, Rect { x, y, width: 100, height: 60 }, edit color)
    }

    age = now % ticks_per_key
    if age == 0 { put(edit queue, key, edit color) }
    if not is_key_shown(queue, viewer) { longest = max(longest, tick * (age + 1)) }
    _ = link.run(tick, edit queue, edit viewer)
  }

  _ = link.run(1h, edit queue, edit viewer)
  if viewer.screen.pixels != queue.source.pixels { panic("the screens differ") }
  longest
}

fn is_key_shown(queue: Queue, viewer: Viewer) -> Bool {
  every y in key.y..key.y + key.height {
    every x in key.x..key.x + key.width { viewer.screen.get(x, y) == queue.source.get(x, y) }
  }
}

fn main() -> u8 {
  var code: u8 = 0

  // The smaller limits make refreshes due all the time.
  for max_updates in [4096, 100, 1, 0] {
    longest = longest_wait(Options { max_updates, piece_size: 16_384 })
    Console.print("with at most {max_updates} updates, the slowest key took {longest}")
    if longest > 500ms { code = 1 }
  }

  code
}
