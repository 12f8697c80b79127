// With pieces, a new picture and a refresh each second freeze no pixel for 15 seconds, and each
// picture shows under the pointer within half a second.

import sendqueue { Point }
import ./scenes { Scene, height, put, width }

fn main() -> u8 {
  scene = Scene {
    title: "a refresh after each put",
    draws: [put(0, 0, width, height), :refresh],
    ticks_per_frame: 25,
    limit: 15s,
  }

  scenes.run_all([
    scene,
    Scene { ..scene, title: "the same, with a pointer", pointer: Point { x: 960, y: 540 } },
    Scene { ..scene, title: "a put after each refresh", draws: scene.draws.reversed() },
  ])
}
