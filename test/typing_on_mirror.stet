// Types a key where a video was copied to. It has to show within 100 ms, whenever that happens.

import sendqueue { Point, Rect }
import ./desk { Desk, frame_time, glyph, rect }

const video = rect(100, 100, 640, 360)
const key = glyph(1500, 900)

// Puts the key after the frame that was just drawn, and returns how long it takes to show. If
// there's still a mirror, it's at `mirror`.
fn wait_for_key(take desk: Desk, mirror: Point? = none) -> Duration {
  desk.type_key(key)
  while not desk.unseen_keys.is_empty() {
    desk.run()
    if desk.is_time_for(frame_time) {
      desk.put(video)
      if mirror is some(to) { desk.queue.copy_rect(video, to) }
    }
  }

  desk.finish()
  desk.longest_wait
}

// Tries closing the mirror after each of frames 1 to 150.
fn on_closed_mirror(background: Rect?, pointer: Point?) -> Duration {
  var desk = Desk(), longest = 0s
  desk.queue.set_background(background)
  desk.queue.move_pointer(pointer)
  desk.put(video)
  for _ in 1..=150 {
    desk.copy_to(video, 1000, 600)
    desk.run(frame_time)
    desk.put(video)
    var closed = copy desk
    closed.queue.fill(rect(1000, 600, 640, 360), 0xffff_ffff)
    longest = max(longest, wait_for_key(closed))
  }

  longest
}

// Pastes a snapshot after frame 15, while a mirror stays open, and types on it after frame 37.
fn on_snapshot() -> Duration {
  mirror = Point { x: 1000, y: 100 }
  var desk = Desk()
  desk.queue.set_background(video)
  for frame in 0..=37 {
    if frame > 0 { desk.run(frame_time) }
    desk.put(video)
    desk.queue.copy_rect(video, mirror)
    if frame == 15 { desk.copy_to(video, 1000, 600) }
  }

  wait_for_key(desk, mirror)
}

// Tries pasting a snapshot after each of 150 frames. Copying a corner before each frame starves the
// video at times, and then some of the snapshot goes as pixels.
fn on_snapshot_of_starved_video(corner: Rect) -> Duration {
  var desk = Desk(), longest = 0s
  desk.queue.set_background(video)
  for _ in 0..150 {
    desk.copy_to(corner, 1000, 100)
    desk.put(video)
    var pasted = copy desk
    pasted.copy_to(video, 1000, 600)
    longest = max(longest, wait_for_key(pasted))
    desk.run(frame_time)
  }

  longest
}

fn main() -> u8 {
  pointer = Point { x: key.x, y: key.y }
  waits = [
    ("a closed mirror", on_closed_mirror(video, none)),
    ("the same, at the pointer", on_closed_mirror(video, pointer)),
    ("the same, with no background", on_closed_mirror(none, pointer)),
    ("a snapshot", on_snapshot()),
    ("a snapshot that's partly pixels", on_snapshot_of_starved_video(rect(100, 100, 160, 90))),
    ("one that's mostly pixels", on_snapshot_of_starved_video(rect(100, 100, 600, 340))),
  ]

  for (title, wait) in waits { Console.print("{title}: the slowest key took {wait}") }
  if waits.all(((_, wait)) => wait <= 100ms) { 0 } else { 1 }
}
