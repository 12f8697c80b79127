// With pieces, no scene with copies freezes any pixel for 10 seconds, nor does a video under the
// pointer for 4.

import sendqueue { Point }
import ./scenes { Scene, put }

fn main() -> u8 {
  under_pointer = Scene {
    title: "a video under the pointer",
    draws: [put(100, 100, 640, 360), put(1800, 1050, 40, 16)],
    pointer: Point { x: 300, y: 300 },
    limit: 4s,
  }

  scenes.run_all(
    scenes.with_copies().map(((title, draws)) => Scene { title, draws }) + [under_pointer]
  )
}
