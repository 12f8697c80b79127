// A queue at 1920 by 1080 and its viewer, over a link of 10 Mbit/s that runs 4 ms at a time.

import sendqueue { Link, Options, Point, Queue, Rect, Viewer }

pub const tick = 4ms
pub const pieces = Options { piece_size: 16_384 }

pub data Desk {
  queue: Queue,
  viewer: Viewer,
  link: Link,
  colors: List<u32>,

  // How long the link has run, and how many bytes it has carried.
  now: Duration = 0s,
  carried: Int = 0,
}

pub fn rect(x: Int, y: Int, width: Int, height: Int) -> Rect { Rect { x, y, width, height } }
pub fn glyph(x: Int, y: Int) -> Rect { rect(x, y, 8, 16) }

pub fn Desk.new(options: Options = pieces) -> Desk {
  Desk {
    queue: Queue(1920, 1080, options),
    viewer: Viewer(1920, 1080),
    link: Link(1_250_000),
    colors: List.filled(1920 * 1080, u32(0)),
  }
}

// Puts a block in a color that hasn't been used before.
pub fn Desk.put(edit self, area: Rect) {
  pixels = area.width * area.height
  color = @colors[0] + 1
  @colors[..pixels].fill(color)
  @queue.put(area, @colors[..pixels])
}

pub fn Desk.copy_to(edit self, from: Rect, x: Int, y: Int) {
  @queue.copy_rect(from, Point { x, y })
}

pub fn Desk.run(edit self, time: Duration = tick) {
  for _ in 0..time.ms() / tick.ms() {
    @carried += @link.run(tick, edit @queue, edit @viewer)
    @now += tick
  }
}

// Whether it's the moment for something that happens once in each period.
pub fn Desk.is_time_for(self, period: Duration) -> Bool { @now.ms() % period.ms() == 0 }

// Drains the queue, and checks that the screens match.
pub fn Desk.finish(edit self) {
  _ = @link.run(1h, edit @queue, edit @viewer)
  if @viewer.screen.pixels != @queue.source.pixels { panic("the screens differ") }
}

// Whether the viewer is right in an area.
pub fn Desk.shows(self, area: Rect) -> Bool {
  every y in area.y..area.y + area.height {
    every x in area.x..area.x + area.width { @viewer.screen.get(x, y) == @queue.source.get(x, y) }
  }
}
