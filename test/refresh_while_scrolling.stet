// Asks for a refresh, and scrolls the whole screen for a minute. The refresh has to end, with the
// default limits.

import sendqueue { Point }
import ./desk { Desk, rect }

data Scene { title: Text, period: Duration = 1s, pointer: Point? = none }

fn is_refresh_over_in_time(scene: Scene) -> Bool {
  var desk = Desk(), drained_at: Duration? = none, last_due = 0s
  desk.queue.move_pointer(scene.pointer)
  desk.queue.refresh()
  while desk.now < 60s {
    if desk.is_time_for(scene.period) {
      desk.copy_to(rect(0, 16, 1920, 1064), 0, 0)
      desk.put(rect(0, 1064, 1920, 16))
    }

    if desk.queue.is_refresh_due { last_due = desk.now }
    desk.run()
    if drained_at is none and desk.queue.is_drained() { drained_at = desk.now }
  }

  desk.finish()
  Console.print("{scene.title}: a refresh was last due at {last_due}, of {desk.carried} bytes")
  if scene.period < 1s { return last_due < 15s }
  drained_at is some(time) and last_due < time <= 15s and desk.carried < 25_000_000
}

fn main() -> u8 {
  scenes = [
    Scene { title: "a line each second" },
    Scene { title: "a line in five seconds", period: 5s },
    Scene { title: "a line each second, at the pointer", pointer: Point { x: 20, y: 1070 } },
    Scene { title: "five lines a second", period: 200ms },
    Scene { title: "the same, at the pointer", period: 200ms, pointer: Point { x: 20, y: 1070 } },
    Scene {
      title: "the same, with the pointer in the middle",
      period: 200ms,
      pointer: Point { x: 960, y: 540 },
    },
  ]

  var code: u8 = 0
  for scene in scenes {
    if not is_refresh_over_in_time(scene) { code = 1 }
  }

  code
}
