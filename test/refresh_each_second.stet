// With pieces, a new picture and a refresh each second freeze no pixel for 15 seconds, and each
// picture shows under the pointer within half a second.

import sendqueue { Point }
import ./desk { screen }
import ./scenes { Scene }

fn main() -> u8 {
  scene = Scene {
    title: "a refresh after each put",
    draws: [:put(screen), :refresh],
    period: 1s,
    limit: 15s,
  }

  scenes.run_all([
    scene,
    Scene { ..scene, title: "the same, with a pointer", pointer: Point { x: 960, y: 540 } },
    Scene { ..scene, title: "a put after each refresh", draws: scene.draws.reversed() },
  ])
}
