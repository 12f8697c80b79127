// Types a key at the pointer once a second, while a log scrolls under three badges faster than the
// link can carry it. With pieces, each key has to show within 480 ms, though the log may cause
// refreshes.

import sendqueue { Options, Point }
import ./desk { Desk, frame_time, glyph, pieces, rect }

const key = glyph(1500, 900)

fn longest_wait(options: Options) -> Duration {
  var desk = Desk(options)
  desk.queue.move_pointer(Point { x: key.x, y: key.y })
  while desk.now < 20s {
    desk.copy_to(rect(100, 116, 1200, 784), 100, 100)
    desk.put(rect(100, 884, 1200, 16))
    for (x, y) in [(200, 150), (600, 400), (1000, 650)] { desk.put(rect(x, y, 100, 60)) }
    if desk.is_time_for(1s) { desk.type_key(key) }
    desk.run(frame_time)
  }

  desk.finish()
  desk.longest_wait
}

fn main() -> u8 {
  var code: u8 = 0

  // The smaller limits make refreshes due all the time.
  for max_updates in [4096, 100, 1, 0] {
    longest = longest_wait(Options { ..pieces, max_updates })
    Console.print("with at most {max_updates} updates, the slowest key took {longest}")
    if longest > 480ms { code = 1 }
  }

  code
}
