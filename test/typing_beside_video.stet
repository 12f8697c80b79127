// Types a key once a second for a minute, away from the pointer, while a video plays in pieces in
// the background. Each key has to show in time, no refresh may become due, and the link may never
// be idle.

import sendqueue { Point, Rect }
import ./desk { Desk, frame_time, glyph, rect }

const key = glyph(1500, 900)
const video = rect(100, 100, 1280, 720)

data Scene {
  title: Text,
  background: Rect = video,
  pointer: Point? = none,

  // These are drawn with each frame.
  second_video: Rect? = none,
  mirrored: Rect? = none,
  limit: Duration = 100ms,
}

fn longest_wait(scene: Scene) -> Duration {
  var desk = Desk()
  desk.queue.set_background(scene.background)
  desk.queue.move_pointer(scene.pointer)
  while desk.now < 60s {
    if desk.is_time_for(frame_time) {
      desk.put(video)
      if scene.second_video is some(second) { desk.put(second) }
      if scene.mirrored is some(part) { desk.copy_to(part, 1400, 100) }
    }

    if desk.is_time_for(1s) { desk.type_key(key) }
    if desk.queue.is_refresh_due { panic("{scene.title}: a refresh became due") }
    desk.run()
  }

  if desk.carried != 60 * desk.link.bytes_per_second { panic("{scene.title}: the link was idle") }
  desk.finish()
  desk.longest_wait
}

fn main() -> u8 {
  corner = Rect { ..video, width: 500, height: 720 }
  scenes = [
    Scene { title: "a video" },
    Scene { title: "a video that's mirrored", mirrored: corner },
    Scene { title: "two videos", second_video: Rect { ..corner, x: 1400 } },

    // The first key waits for the pointer's head start, which takes 310 ms.
    Scene { title: "a video under the pointer", pointer: Point { x: 700, y: 400 }, limit: 350ms },

    // A key waits for ordinary updates in their own turns, as it would with no background.
    Scene {
      title: "a video that sticks out all around",
      background: rect(101, 101, 1278, 718),
      limit: 200ms,
    },
  ]

  var code: u8 = 0
  for scene in scenes {
    longest = longest_wait(scene)
    Console.print("{scene.title}: the slowest key took {longest}")
    if longest > scene.limit { code = 1 }
  }

  code
}
