// A queue that's wired to its viewer. It keeps what was sent, and checks the rules for every run.

import ../sendqueue { Options, Point, Queue, Rect, Viewer }
import ./helpers { counting, parse, rect, roomy, send_up_to }

pub const screen = rect(0, 0, 1920, 1080)
pub const pieces = Options { piece_size: 16_384 }

// Its tiles are 2 by 2.
pub const small = Options { ..roomy, piece_size: 29, pointer_radius: 0 }

pub data Wired { queue: Queue, viewer: Viewer, piece_size: Int, stream: List<u8>, color: Int }

pub fn Wired.new(options: Options = pieces, width: Int = 1920, height: Int = 1080) -> Wired {
  Wired {
    queue: Queue(width, height, options),
    viewer: Viewer(width, height),
    piece_size: options.piece_size else (13 + 4 * width * height),
    stream: [],
    color: 1,
  }
}

// Puts a block whose colors haven't been used before.
pub fn Wired.put(edit self, area: Rect) {
  @queue.put(area, counting(@color, area.width * area.height))
  @color += area.width * area.height
}

pub fn Wired.carry(edit self, limit: Int) {
  unsent = @queue.unsent_bytes()
  was_due = @queue.is_refresh_due
  bytes = send_up_to(edit @queue, limit)
  @viewer.receive(bytes)
  @stream.extend(bytes)
  expect bytes.size == min(limit, unsent) and @queue.unsent_bytes() == unsent - bytes.size
  expect was_due or not @queue.is_refresh_due
}

// Moves the pointer, and returns the area that's near it by default.
pub fn Wired.point_at(edit self, x: Int, y: Int) -> Rect {
  @queue.move_pointer(Point { x, y })
  rect(x - 64, y - 64, 129, 129)
}

// Whether the viewer is right in an area.
pub fn Wired.shows(self, area: Rect) -> Bool {
  every y in area.y..area.y + area.height {
    every x in area.x..area.x + area.width { @viewer.screen.get(x, y) == @queue.source.get(x, y) }
  }
}

// Drains the queue, checks the rules for every run, and returns the areas of all that it has sent.
pub fn Wired.finish(edit self) -> List<Rect> {
  @carry(@queue.unsent_bytes())
  is_same = @viewer.screen.pixels == @queue.source.pixels
  expect is_same and @queue.is_drained()
  draws = parse(@stream)
  largest = draws.map(draw => if draw is :put(_, pixels) { 13 + 4 * pixels.size } else { 13 }).max()
  expect (largest else 0) <= @piece_size
  draws.map(draw => draw.target())
}
