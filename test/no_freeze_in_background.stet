// With a background, no scene with copies freezes any pixel for 10 seconds. A second video that
// could take the whole link doesn't freeze the first, even with the pointer on it.

import sendqueue { Point, Rect }
import ./scenes { Scene, put }

fn main() -> u8 {
  background = Rect { x: 100, y: 100, width: 640, height: 360 }
  two_videos = Scene {
    title: "two videos",
    draws: [put(100, 100, 1280, 720), put(1400, 100, 500, 720)],
    background: Rect { ..background, width: 1280, height: 720 },

    // The head start takes 3.7 s, the background's frame 5.9 at half of the link, and each of the
    // second video's own turns 1.2.
    limit: 13s,
  }

  scenes.run_all(
    scenes.with_copies().map(((title, draws)) => Scene { title, draws, background }) + [
      Scene {
        title: "a mirror under the pointer",
        draws: scenes.with_copies()[0].1,
        background,
        pointer: Point { x: 1500, y: 900 },
      },
      two_videos,
      Scene {
        ..two_videos,
        title: "the same, with a pointer",
        pointer: Point { x: 1600, y: 400 },
        limit: 2 * two_videos.limit,
      },
    ]
  )
}
