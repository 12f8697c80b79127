// Draws busy scenes over and over for a minute, at 1920 by 1080, over a link that can't keep up. No
// pixel that's drawn on may stand still on the viewer for long, and no refresh may become due
// unless it's asked for.

import sendqueue { Options, PieceSize, Point, Rect }
import ./desk { Desk, frame_time, rect, screen }

const frames = 1500

pub type Draw = fill(Rect) | put(Rect) | copy_rect(Rect, Point) | refresh

pub data Scene {
  title: Text,
  draws: List<Draw>,
  piece_size: PieceSize? = 16_384,
  pointer: Point? = none,
  background: Rect? = none,

  // How often the draws are repeated.
  period: Duration = frame_time,

  // No pixel may stand still for this long.
  limit: Duration = 10s,
}

fn fill(x: Int, y: Int, width: Int, height: Int) -> Draw { :fill(rect(x, y, width, height)) }
pub fn put(x: Int, y: Int, width: Int, height: Int) -> Draw { :put(rect(x, y, width, height)) }

fn copy_rect(x: Int, y: Int, width: Int, height: Int, to: (Int, Int)) -> Draw {
  :copy_rect(rect(x, y, width, height), Point { x: to.0, y: to.1 })
}

// Cuts a picture into blocks, row by row.
pub fn blocks_of(picture: Rect, across: Int, down: Int) -> List<Rect> {
  var blocks = List<Rect>()
  for y in 0..picture.height by down {
    for x in 0..picture.width by across {
      blocks.push(Rect {
        x: picture.x + x,
        y: picture.y + y,
        width: min(across, picture.width - x),
        height: min(down, picture.height - y),
      })
    }
  }

  blocks
}

// Returns where each row that's drawn on starts and ends among the screen's pixels.
fn rows_of(draw: Draw) -> List<(Int, Int)> {
  target = match draw {
    :fill(area) | :put(area) => area
    :copy_rect(from, to) => Rect { ..from, x: to.x, y: to.y }
    :refresh => return []
  }

  List.filled_by(target.height, row => {
    start = (target.y + row) * screen.width + target.x
    (start, start + target.width)
  })
}

fn draw_once(edit desk: Desk, scene: Scene) {
  for draw in scene.draws {
    match draw {
      :fill(area) => desk.fill(area)
      :put(area) => desk.put(area)
      :copy_rect(from, to) => desk.queue.copy_rect(from, to)
      :refresh => desk.queue.refresh()
    }

    if desk.queue.is_refresh_due and not scene.draws.has(:refresh) {
      panic("{scene.title}: a refresh became due after {desk.now}")
    }
  }
}

// Returns the longest that a pixel of the viewer stood still, of those that change on the source.
fn longest_freeze(scene: Scene) -> Duration {
  var desk = Desk(Options { piece_size: scene.piece_size }), longest = 0
  var shown = copy desk.viewer.screen.pixels, changed_at = List.filled(shown.size, u16(0))
  rows = scene.draws.flat_map(rows_of)
  desk.queue.move_pointer(scene.pointer)
  desk.queue.set_background(scene.background)
  for frame in 1..=frames {
    if desk.is_time_for(scene.period) { draw_once(edit desk, scene) }
    desk.run(frame_time)
    if scene.pointer is some(at)
        and desk.now.ms() % scene.period.ms() == 480
        and not desk.shows(rect(at.x - 64, at.y - 64, 129, 129)) {
      panic("{scene.title}: the pointer's area is late")
    }

    pixels = desk.viewer.screen.pixels
    for (start, end) in rows {
      if shown[start..end] == pixels[start..end] { continue }
      for at in start..end {
        if shown[at] == pixels[at] { continue }
        longest = max(longest, frame - changed_at[at])
        shown[at] = pixels[at]
        changed_at[at] = u16(frame)
      }
    }
  }

  for at, pixel in desk.queue.source.pixels {
    if pixel != 0 { longest = max(longest, frames - changed_at[at]) }
  }

  desk.finish()
  frame_time * longest
}

// Returns mirrored videos and scrolling logs, with their titles.
pub fn with_copies() -> List<(Text, List<Draw>)> {
  video = put(100, 100, 640, 360)
  mirror = copy_rect(100, 100, 640, 360, (1000, 600))
  corner = copy_rect(100, 100, 160, 90, (1000, 600))
  scroll = copy_rect(100, 116, 1200, 784, (100, 100))
  new_line = put(100, 884, 1200, 16)
  lines = List.filled_by(49, i => copy_rect(100, 116 + 16 * i, 1200, 16, (100, 100 + 16 * i)))
  rows = List.filled_by(360, y => copy_rect(100, 100 + y, 640, 1, (1000, 959 - y)))
  wall = [(960, 0), (0, 540), (960, 540)].map(to => copy_rect(0, 0, 960, 540, to))
  [
    ("a video that's copied", [video, mirror]),
    ("the same, onto a fill", [video, fill(1000, 600, 640, 360), mirror]),
    ("a video whose corner is copied", [video, corner]),
    ("a long scroll", [copy_rect(100, 600, 1200, 300, (100, 100)), put(100, 400, 1200, 500)]),
    ("a log with a copy for each line", lines + [new_line]),
    ("a badge over a log", [scroll, new_line, put(1100, 120, 100, 60)]),
    ("a corner that's copied before each frame", [corner, video]),
    ("a video with a copy for each row", [video] + rows),
    ("a wall of four videos", [put(0, 0, 960, 540)] + wall),
  ]
}

// Returns a script's exit code.
pub fn run_all(scenes: [Scene]) -> u8 {
  var code: u8 = 0
  for scene in scenes {
    longest = longest_freeze(scene)
    Console.print("{scene.title}: stood still for {longest}")
    if longest >= scene.limit { code = 1 }
  }

  code
}
