// Draws busy scenes over and over for a minute, at 1920 by 1080, over a link that can't keep up. No
// pixel that's drawn on may stand still on the viewer for long, and no refresh may become due
// unless it's asked for.

import sendqueue { Link, Options, PieceSize, Point, Queue, Rect, Viewer }

pub const width = 1920
pub const height = 1080
const tick = 40ms
const ticks = 1500

pub type Draw = fill(Rect) | put(Rect) | copy_rect(Rect, Point) | refresh

pub data Scene {
  title: Text,
  draws: List<Draw>,
  piece_size: PieceSize? = 16_384,
  pointer: Point? = none,
  background: Rect? = none,
  ticks_per_frame: Int = 1,

  // No pixel may stand still for this long.
  limit: Duration = 10s,
}

fn fill(x: Int, y: Int, across: Int, down: Int) -> Draw {
  :fill(Rect { x, y, width: across, height: down })
}

pub fn put(x: Int, y: Int, across: Int, down: Int) -> Draw {
  :put(Rect { x, y, width: across, height: down })
}

fn copy_rect(x: Int, y: Int, across: Int, down: Int, to: (Int, Int)) -> Draw {
  :copy_rect(Rect { x, y, width: across, height: down }, Point { x: to.0, y: to.1 })
}

// Cuts a picture into blocks, row by row.
pub fn blocks_of(picture: Rect, across: Int, down: Int) -> List<Rect> {
  var blocks = List<Rect>()
  for y in 0..picture.height by down {
    for x in 0..picture.width by across {
      blocks.push(Rect {
        x: picture.x + x,
        y: picture.y + y,
        width: min(across, picture.width - x),
        height: min(down, picture.height - y),
      })
    }
  }

  blocks
}

// Returns where each row that's drawn on starts and ends among the screen's pixels.
fn rows_of(draw: Draw) -> List<(Int, Int)> {
  target = match draw {
    :fill(rect) | :put(rect) => rect
    :copy_rect(from, to) => Rect { ..from, x: to.x, y: to.y }
    :refresh => return []
  }

  List.filled_by(target.height, row => {
    start = (target.y + row) * width + target.x
    (start, start + target.width)
  })
}

// Returns the longest that a pixel of the viewer stood still, of those that change on the source.
fn longest_freeze(scene: Scene) -> Duration {
  title = scene.title
  var queue = Queue(width, height, Options { piece_size: scene.piece_size })
  var viewer = Viewer(width, height), link = Link(1_250_000)
  var shown = copy viewer.screen.pixels, changed_at = List.filled(width * height, u16(0))
  var colors = List.filled(width * height, u32(0)), color: u32 = 0, longest = 0
  rows = scene.draws.flat_map(rows_of)
  queue.move_pointer(scene.pointer)
  queue.set_background(scene.background)
  for now in 1..=ticks {
    age = (now - 1) % scene.ticks_per_frame
    for draw in scene.draws {
      if age > 0 { break }
      color += 1
      match draw {
        :fill(rect) => queue.fill(rect, color)
        :put(rect) => {
          colors[..rect.width * rect.height].fill(color)
          queue.put(rect, colors[..rect.width * rect.height])
        }
        :copy_rect(from, to) => queue.copy_rect(from, to)
        :refresh => queue.refresh()
      }

      if queue.is_refresh_due and not scene.draws.has(:refresh) {
        panic("{title}: a refresh became due after {tick * now}")
      }
    }

    _ = link.run(tick, edit queue, edit viewer)
    if scene.pointer is some(at) and tick * (age + 1) == 480ms {
      for y in at.y - 64..=at.y + 64 {
        for x in at.x - 64..=at.x + 64 {
          if viewer.screen.get(x, y) != queue.source.get(x, y) {
            panic("{title}: the pointer's area is late")
          }
        }
      }
    }

    for (start, end) in rows {
      if shown[start..end] == viewer.screen.pixels[start..end] { continue }
      for at in start..end {
        if shown[at] == viewer.screen.pixels[at] { continue }
        longest = max(longest, now - changed_at[at])
        shown[at] = viewer.screen.pixels[at]
        changed_at[at] = u16(now)
      }
    }
  }

  for at, pixel in queue.source.pixels {
    if pixel != 0 { longest = max(longest, ticks - changed_at[at]) }
  }

  _ = link.run(1h, edit queue, edit viewer)
  if viewer.screen.pixels != queue.source.pixels { panic("{title}: the screens differ") }
  tick * longest
}

// Returns mirrored videos and scrolling logs, with their titles.
pub fn with_copies() -> List<(Text, List<Draw>)> {
  video = put(100, 100, 640, 360)
  mirror = copy_rect(100, 100, 640, 360, (1000, 600))
  corner = copy_rect(100, 100, 160, 90, (1000, 600))
  scroll = copy_rect(100, 116, 1200, 784, (100, 100))
  new_line = put(100, 884, 1200, 16)
  lines = List.filled_by(49, i => copy_rect(100, 116 + 16 * i, 1200, 16, (100, 100 + 16 * i)))
  rows = List.filled_by(360, y => copy_rect(100, 100 + y, 640, 1, (1000, 959 - y)))
  wall = [(960, 0), (0, 540), (960, 540)].map(to => copy_rect(0, 0, 960, 540, to))
  [
    ("a video that's copied", [video, mirror]),
    ("the same, onto a fill", [video, fill(1000, 600, 640, 360), mirror]),
    ("a video whose corner is copied", [video, corner]),
    ("a long scroll", [copy_rect(100, 600, 1200, 300, (100, 100)), put(100, 400, 1200, 500)]),
    ("a log with a copy for each line", lines + [new_line]),
    ("a badge over a log", [scroll, new_line, put(1100, 120, 100, 60)]),
    ("a corner that's copied before each frame", [corner, video]),
    ("a video with a copy for each row", [video] + rows),
    ("a wall of four videos", [put(0, 0, 960, 540)] + wall),
  ]
}

// Returns a script's exit code.
pub fn run_all(scenes: [Scene]) -> u8 {
  var code: u8 = 0
  for scene in scenes {
    longest = longest_freeze(scene)
    Console.print("{scene.title}: stood still for {longest}")
    if longest >= scene.limit { code = 1 }
  }

  code
}
