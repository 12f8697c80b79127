// Each draw searches the backlog, so one that's cut into needless slices makes drawing slow.

import random
import ../sendqueue { Options, Point, Queue, Rect }
import ./helpers { counting, rect, send_one, sent }

const columns = 12
const rows = 6
const steps = 30

// Draws a glyph of 8 by 16 on each cell of a window, in the given order.
fn draw_text(edit queue: Queue, window: Rect, cells: [(Int, Int)]) {
  for (column, row) in cells {
    queue.put(rect(window.x + 8 * column, window.y + 16 * row, 8, 16), counting(1, 128))
  }
}

test "a window that's dragged any way and redrawn leaves only a few slices of each copy" (
  seed: u32,
) {
  drag_and_redraw(seed)
}

fn drag_and_redraw(seed: u32) {
  var rng = random.new(seed), window = rect(90, 90, 8 * columns, 16 * rows)
  (across, down) = (rng.between(-3, 3), rng.between(-3, 3))
  var cells = List.filled_by(columns * rows, n => (n % columns, n / columns))

  var queue = Queue(280, 280, Options { max_bytes: 1_000_000 })
  draw_text(edit queue, window, cells)
  for _ in 0..steps {
    queue.copy_rect(window, Point { x: window.x + across, y: window.y + down })
    x = if across < 0 { window.x + window.width + across } else { window.x }
    y = if down < 0 { window.y + window.height + down } else { window.y }
    queue.fill(Rect { ..window, x, width: across.abs() }, 0)
    queue.fill(Rect { ..window, y, height: down.abs() }, 0)
    window = Rect { ..window, x: window.x + across, y: window.y + down }
    _ = send_one(edit queue)
  }

  if rng.chance(0.5) { cells.sort() }
  if rng.chance(0.5) { cells.reverse() }
  draw_text(edit queue, window, cells[..rng.below(cells.size)])
  expect not queue.is_refresh_due
  expect sent(edit queue).count(draw => draw is :copy_rect(_, _)) <= 10 * steps
}
