// Someone types in one corner of a remote desktop, while a log scrolls and a wall of cameras plays.
// Together they draw far more than the link can carry.

import sendqueue { Link, Point, Queue, Rect, Viewer }

const width = 640
const height = 480
const bytes_per_second = 250_000
const tick = 20ms
const busy_ticks = 150
const ticks_per_key = 10

type Key { at: Point, typed: Duration }

fn draw_cameras(edit queue: Queue, frame: Int) {
  for camera in 0..16 {
    tile = Rect { x: 380 + camera % 4 * 64, y: 20 + camera / 4 * 48, width: 60, height: 44 }
    queue.put(tile, List.filled_by(60 * 44, i => u32(camera * 0x10000 + (i + frame) % 256)))
  }
}

// Moves the log up by a line, and writes a new one at the bottom.
fn scroll_log(edit queue: Queue, frame: Int) {
  queue.copy_rect(Rect { x: 20, y: 310, width: 200, height: 150 }, Point { x: 20, y: 300 })
  queue.fill(Rect { x: 20, y: 450, width: 200, height: 10 }, 0x202020)
  queue.fill(Rect { x: 20, y: 452, width: 20 + frame % 180, height: 6 }, 0x40c040)
}

fn run_session(title: Str, is_pointer_known: Bool) {
  var queue = Queue(width, height), viewer = Viewer(width, height), link = Link(bytes_per_second)
  var unseen = List<Key>(), longest_wait = 0s, sent = 0, frame = 0
  while frame < busy_ticks or not queue.is_drained() {
    if frame < busy_ticks {
      draw_cameras(edit queue, frame)
      scroll_log(edit queue, frame)
    }

    if frame < busy_ticks and frame % ticks_per_key == 0 {
      at = Point { x: 20 + frame / ticks_per_key * 8, y: 20 }
      if is_pointer_known { queue.move_pointer(at) }
      queue.put(Rect { x: at.x, y: at.y, width: 8, height: 16 }, [0xffffff; 8 * 16])
      unseen.push(Key { at, typed: tick * frame })
    }

    sent += link.run(tick, edit queue, edit viewer)
    frame += 1
    for key in unseen { longest_wait = max(longest_wait, tick * frame - key.typed) }
    unseen.retain(key => viewer.screen.get(key.at.x + 7, key.at.y + 15) != 0xffffff)
  }

  verdict = if viewer.screen.pixels == queue.source.pixels { "match" } else { "DIFFER" }
  Console.print("{title}: the slowest key took {longest_wait} to appear.")
  Console.print(
    "  {sent.with_commas()} bytes were sent in {tick * frame}, and the screens {verdict}."
  )
}

fn main() {
  camera_bytes = busy_ticks * 16 * 60 * 44 * 4
  Console.print("The cameras draw {camera_bytes.with_commas()} bytes in {tick * busy_ticks}.")
  run_session("Without the pointer", false)
  run_session("With the pointer", true)
}
