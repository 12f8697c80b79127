// Types a key once a second for a minute, away from the pointer, while a video plays in pieces in
// the background. Each key has to show in time, no refresh may become due, and the link may never
// be idle.

import sendqueue { Link, Options, Point, Queue, Rect, Viewer }

const tick = 4ms
const bytes_per_tick = 5000
const ticks_per_frame = 10
const ticks_per_key = 250
const key = Rect { x: 1500, y: 900, width: 8, height: 16 }
const video = Rect { x: 100, y: 100, width: 1280, height: 720 }

data Scene {
  title: Text,
  background: Rect = video,
  pointer: Point? = none,

  // These are drawn with each frame.
  second_video: Rect? = none,
  mirrored: Rect? = none,
  limit: Duration = 100ms,
}

fn put(edit queue: Queue, rect: Rect, edit colors: [u32]) {
  pixels = rect.width * rect.height
  color = colors[0] + 1
  colors[..pixels].fill(color)
  queue.put(rect, colors[..pixels])
}

// Returns the longest that a key took to show.
fn longest_wait(scene: Scene) -> Duration {
  var queue = Queue(1920, 1080, Options { piece_size: 16_384 })
  var viewer = Viewer(1920, 1080), link = Link(1_250_000)
  var colors = List.filled(1920 * 1080, u32(0)), longest = 0s
  queue.set_background(scene.background)
  queue.move_pointer(scene.pointer)
  for now in 0..60 * ticks_per_key {
    if now % ticks_per_frame == 0 {
      put(edit queue, video, edit colors)
      if scene.second_video is some(rect) { put(edit queue, rect, edit colors) }
      if scene.mirrored is some(rect) { queue.copy_rect(rect, Point { x: 1400, y: 100 }) }
    }

    age = now % ticks_per_key
    if age == 0 { put(edit queue, key, edit colors) }
    if not is_key_shown(queue, viewer) { longest = max(longest, tick * (age + 1)) }
    if queue.is_refresh_due { panic("{scene.title}: a refresh became due") }
    carried = link.run(tick, edit queue, edit viewer)
    if carried != bytes_per_tick { panic("{scene.title}: the link was idle") }
  }

  _ = link.run(1h, edit queue, edit viewer)
  if viewer.screen.pixels != queue.source.pixels { panic("{scene.title}: the screens differ") }
  longest
}

fn is_key_shown(queue: Queue, viewer: Viewer) -> Bool {
  every y in key.y..key.y + key.height {
    every x in key.x..key.x + key.width { viewer.screen.get(x, y) == queue.source.get(x, y) }
  }
}

fn main() -> u8 {
  corner = Rect { ..video, width: 500, height: 720 }
  scenes = [
    Scene { title: "a video" },
    Scene { title: "a video that's mirrored", mirrored: corner },
    Scene { title: "two videos", second_video: Rect { ..corner, x: 1400 } },

    // The first key waits for the pointer's head start, which takes 310 ms.
    Scene { title: "a video under the pointer", pointer: Point { x: 700, y: 400 }, limit: 350ms },

    // A key waits for ordinary updates in their own turns, as it would with no background.
    Scene {
      title: "a video that sticks out all around",
      background: Rect { x: 101, y: 101, width: 1278, height: 718 },
      limit: 200ms,
    },
  ]

  var code: u8 = 0
  for scene in scenes {
    longest = longest_wait(scene)
    Console.print("{scene.title}: the slowest key took {longest}")
    if longest > scene.limit { code = 1 }
  }

  code
}
