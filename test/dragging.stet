// Drags a window of 8,000 glyphs faster than the link can carry them, and draws them all again.
// That has to take about as long in any direction.

import sendqueue { Options, Rect }
import ./desk { Desk, glyph, pieces, rect }

const steps = 100

fn draw_text(edit desk: Desk, window: Rect) {
  for y in 0..window.height by 16 {
    for x in 0..window.width by 8 { desk.put(glyph(window.x + x, window.y + y)) }
  }
}

// Returns how long it takes, with a window that moves this far at each step.
fn drag_and_redraw(across: Int, down: Int) -> Duration {
  var desk = Desk(Options { ..pieces, max_updates: 65_536 })
  var window = rect(if across < 0 { 640 } else { 0 }, if down < 0 { 280 } else { 0 }, 1280, 800)
  start = Clock.monotonic()
  draw_text(edit desk, window)
  for _ in 0..steps {
    desk.copy_to(window, window.x + across, window.y + down)
    x = if across < 0 { window.x + window.width + across } else { window.x }
    y = if down < 0 { window.y + window.height + down } else { window.y }
    desk.queue.fill(Rect { ..window, x, width: across.abs() }, 0)
    desk.queue.fill(Rect { ..window, y, height: down.abs() }, 0)
    window = Rect { ..window, x: window.x + across, y: window.y + down }
    desk.run(16ms)
  }

  draw_text(edit desk, window)
  time = Clock.monotonic() - start
  unsent = desk.queue.unsent_bytes()
  Console.print("by ({across}, {down}): it took {time}, and left {unsent} bytes")
  if desk.queue.is_refresh_due or unsent > 4_202_850 { panic("there's too much left to send") }
  desk.finish()
  time
}

fn main() -> u8 {
  usual = drag_and_redraw(3, 2)
  others =
    [(-3, -2), (-3, 2), (3, -2), (1, -1)].map(((across, down)) => drag_and_redraw(across, down))
  if others.all(time => time <= 3 * usual) { 0 } else { 1 }
}
