// Times the queue on a large screen, and checks that the viewer ends up with the right picture.
// Its arguments are the screen's width and height, which are 1920 and 1080 if they're left out, and
// then a piece size if there's to be one.

import random
import sendqueue { Link, Options, PieceSize, Point, Queue, Rect, Side, Viewer }

type Usage {}

Usage is Shown {
  fn text(self) -> Text {
    "usage: bench [WIDTH HEIGHT [PIECE_SIZE]], with sides from 1000 to 65535"
  }
}

// Calls `draw` many times, while the link carries `bytes_per_draw` for each call.
fn measure(
  title: Str,
  size: (Side, Side, PieceSize?),
  draws: Int,
  bytes_per_draw: Size,
  draw: fn(edit Queue, Int) fails sendqueue.Refused,
) {
  var queue = Queue(size.0, size.1, Options { piece_size: size.2 })
  var viewer = Viewer(size.0, size.1), link = Link(bytes_per_draw)
  var refreshes = 0
  queue.move_pointer(Point { x: 500, y: 500 })
  start = Clock.monotonic()
  for n in 0..draws {
    was_due = queue.is_refresh_due
    draw(edit queue, n)
    if queue.is_refresh_due and not was_due { refreshes += 1 }
    if n % 16 == 15 { _ = link.run(16s, edit queue, edit viewer) }
  }

  link.bytes_per_second = queue.unsent_bytes()
  _ = link.run(1s, edit queue, edit viewer)
  nanos = (Clock.monotonic() - start).micros() * 1000 / draws
  if viewer.screen.pixels != queue.source.pixels { panic("the screens differ") }
  Console.print(
    "{title.pad_end(44)}{nanos.with_commas().pad_start(10)} ns a draw, {refreshes} refreshes"
  )
}

// Returns a cell of a grid that's `columns` wide.
fn cell(number: Int, columns: Int, width: Int, height: Int) -> Rect {
  Rect { x: number % columns * width, y: number / columns * height, width, height }
}

fn parse_side(text: Str) -> Side {
  number = text.to_int() else fail Usage {}
  if number < 1000 { fail Usage {} }
  Side.of(number) else fail Usage {}
}

fn main() {
  size: (Side, Side, PieceSize?) = match Env.args() {
    [] => (1920, 1080, none)
    [width, height] => (parse_side(width.utf8_lossy()), parse_side(height.utf8_lossy()), none)
    [width, height, piece] => {
      piece_size = PieceSize.of(piece.to_int() else fail Usage {}) else fail Usage {}
      (parse_side(width.utf8_lossy()), parse_side(height.utf8_lossy()), piece_size)
    }
    else => fail Usage {}
  }

  var rng = random.new(1)
  noise = List.filled_by(1 << 20, _ => u32.wrap(rng.next()))

  measure("8x16 glyphs, and the link keeps up", size, 1_000_000, 600, (edit queue, n) => {
    queue.put(cell(n % 4000, 100, 8, 16), noise[n % 1000..][..128])
  })

  measure("8x16 glyphs in turn, 4,000 waiting", size, 200_000, 10, (edit queue, n) => {
    queue.put(cell(n % 4000, 100, 8, 16), noise[n % 1000..][..128])
  })

  measure("8x16 glyphs at random, 4,000 waiting", size, 200_000, 10, (edit queue, n) => {
    queue.put(cell(rng.below(4000), 100, 8, 16), noise[n % 1000..][..128])
  })

  measure("64x64 blocks that overlap at random", size, 50_000, 500, (edit queue, n) => {
    rect = Rect { x: rng.below(900), y: rng.below(900), width: 64, height: 64 }
    queue.put(rect, noise[n % 1000..][..64 * 64])
  })

  measure("960x540 video frames", size, 500, 50_000, (edit queue, n) => {
    queue.put(cell(0, 1, 960, 540), noise[n..][..960 * 540])
  })

  measure("an 800x600 window that scrolls", size, 2000, 20_000, (edit queue, n) => {
    if n % 2 == 0 {
      queue.copy_rect(Rect { x: 0, y: 16, width: 800, height: 584 }, Point { x: 0, y: 0 })
    } else {
      queue.put(Rect { x: 0, y: 584, width: 800, height: 16 }, noise[n..][..800 * 16])
    }
  })

  measure("8x16 glyphs in a window that scrolls", size, 50_000, 300, (edit queue, n) => {
    match n % 42 {
      0 => queue.copy_rect(Rect { x: 0, y: 16, width: 800, height: 584 }, Point { x: 0, y: 0 })
      1 => queue.fill(Rect { x: 0, y: 584, width: 800, height: 16 }, 0)
      else => queue.put(Rect { x: n % 42 * 8, y: 584, width: 8, height: 16 }, noise[n..][..128])
    }
  })

  measure("small fills and copies at random", size, 200_000, 12, (edit queue, n) => {
    rect = Rect { x: rng.below(960), y: rng.below(960), width: 24, height: 24 }
    if n % 2 == 0 {
      queue.fill(rect, noise[n])
    } else {
      queue.copy_rect(rect, Point { x: rng.below(960), y: rng.below(960) })
    }
  })

  // The glyphs are drawn once. Each copy then has to search them all for what the last one freed.
  measure("4,000 glyphs, and 4,000 copies of them all", size, 8000, 0, (edit queue, n) => {
    if n < 4000 {
      queue.put(cell(n, 100, 4, 16), noise[n..][..64])
    } else {
      queue.copy_rect(cell(0, 1, 400, 640), Point { x: 500, y: 0 })
    }
  })

  // Each fill is near the pointer, and is held up by a copy of its own.
  measure("2,000 near updates held up by 2,000 copies", size, 4000, 0, (edit queue, n) => {
    dot = Rect { x: 450 + n % 100, y: 490 + n % 2000 / 100, width: 1, height: 1 }
    if n < 2000 {
      queue.copy_rect(dot, Point { x: dot.x, y: dot.y + 200 })
    } else {
      queue.fill(dot, 1)
    }
  })

  // The fills are in a different order than their copies.
  measure("the same, shuffled", size, 4000, 0, (edit queue, n) => {
    at = if n < 2000 { n } else { n * 777 % 2000 }
    dot = Rect { x: 450 + at % 100, y: 490 + at / 100, width: 1, height: 1 }
    if n < 2000 {
      queue.copy_rect(dot, Point { x: dot.x, y: dot.y + 200 })
    } else {
      queue.fill(dot, 1)
    }
  })

  measure("4,000 glyphs waiting in the background", size, 200_000, 300, (edit queue, n) => {
    if n == 0 { queue.set_background(cell(0, 1, 800, 640)) }
    queue.put(cell(n % 4000, 100, 8, 16), noise[n % 1000..][..128])
  })

  measure("4,000 glyphs at random, outside a background", size, 200_000, 300, (edit queue, n) => {
    if n == 0 {
      queue.set_background(Rect { x: 900, y: 900, width: 64, height: 64 })
    }

    queue.put(cell(rng.below(4000), 100, 8, 16), noise[n % 1000..][..128])
  })

  // Each round outside the background has to pass over all of the copies.
  measure("a background with a copy for each pixel row", size, 100_000, 50, (edit queue, n) => {
    if n == 0 { queue.set_background(cell(0, 1, 400, 999)) }
    if n % 1000 == 0 {
      queue.put(cell(0, 1, 400, 999), noise[n..][..400 * 999])
    } else {
      queue.copy_rect(cell(n % 1000 - 1, 1, 400, 1), Point { x: 600, y: n % 1000 })
    }
  })
}
