// A queue at 1920 by 1080 and its viewer, over a link of 10 Mbit/s that runs 4 ms at a time.

import sendqueue { Link, Options, Point, Queue, Rect, Viewer }

pub const screen = rect(0, 0, 1920, 1080)
pub const frame_time = 40ms
const tick = 4ms
pub const pieces = Options { piece_size: 16_384 }

pub data Key { area: Rect, typed_at: Duration }

pub data Desk {
  queue: Queue,
  viewer: Viewer,
  link: Link,

  // The last color that was drawn, and room for a block of it.
  color: u32 = 0,
  block: List<u32>,

  // How long the link has run, and how many bytes it has carried.
  now: Duration = 0s,
  carried: Int = 0,

  // The keys that the viewer doesn't show yet, oldest first, and the longest that any has waited.
  unseen_keys: List<Key> = [],
  longest_wait: Duration = 0s,
}

pub fn rect(x: Int, y: Int, width: Int, height: Int) -> Rect { Rect { x, y, width, height } }
pub fn glyph(x: Int, y: Int) -> Rect { rect(x, y, 8, 16) }

pub fn Desk.new(options: Options = pieces) -> Desk {
  Desk {
    queue: Queue(screen.width, screen.height, options),
    viewer: Viewer(screen.width, screen.height),
    link: Link(1_250_000),
    block: List.filled(screen.width * screen.height, u32(0)),
  }
}

// Puts a block in a color that hasn't been used before.
pub fn Desk.put(edit self, area: Rect) {
  pixels = area.width * area.height
  @color += 1
  @block[..pixels].fill(@color)
  @queue.put(area, @block[..pixels])
}

// Fills an area with a color that hasn't been used before.
pub fn Desk.fill(edit self, area: Rect) {
  @color += 1
  @queue.fill(area, @color)
}

// Puts a key, which `run` then times until the viewer shows it.
pub fn Desk.type_key(edit self, area: Rect) {
  @put(area)
  @unseen_keys.push(Key { area, typed_at: @now })
}

pub fn Desk.copy_to(edit self, from: Rect, x: Int, y: Int) {
  @queue.copy_rect(from, Point { x, y })
}

pub fn Desk.run(edit self, time: Duration = tick) {
  for _ in 0..time.ms() / tick.ms() {
    @carried += @link.run(tick, edit @queue, edit @viewer)
    @now += tick
    oldest = @unseen_keys.first() else continue
    @longest_wait = max(@longest_wait, @now - oldest.typed_at)
    @unseen_keys = @unseen_keys.filter(key => not @shows(key.area))
  }
}

// Whether it's the moment for something that happens once in each period.
pub fn Desk.is_time_for(self, period: Duration) -> Bool { @now.ms() % period.ms() == 0 }

// Drains the queue, and checks that the screens match.
pub fn Desk.finish(edit self) {
  _ = @link.run(1h, edit @queue, edit @viewer)
  if @viewer.screen.pixels != @queue.source.pixels { panic("the screens differ") }
}

// Whether the viewer is right in an area.
pub fn Desk.shows(self, area: Rect) -> Bool {
  every y in area.y..area.y + area.height {
    every x in area.x..area.x + area.width { @viewer.screen.get(x, y) == @queue.source.get(x, y) }
  }
}
