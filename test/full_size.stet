// Draws at random on a 4K screen over a link that stalls and recovers, so that the backlog reaches
// its default limits many times. The viewer has to match the source each time that the queue
// drains, with or without pieces, and with a background that keeps changing.

import random
import sendqueue { Link, Options, Point, Queue, Rect, Viewer }

const width = 3840
const height = 2160

fn draw_at_random(edit queue: Queue, edit rng: random.Rng, noise: [u32]) {
  reach = if rng.chance(0.02) { 1000 } else { 60 }
  across = 1 + rng.below(reach)
  down = 1 + rng.below(reach)
  to = Point { x: rng.below(width - across + 1), y: rng.below(height - down + 1) }
  x = rng.below(width - across + 1)
  rect = Rect { x, y: rng.below(height - down + 1), width: across, height: down }
  match rng.below(4) {
    0 => queue.fill(rect, u32.wrap(rng.next()))
    1 => queue.copy_rect(rect, to)
    else => queue.put(rect, noise[rng.below(1000)..], stride: 1000)
  }

  if rng.chance(0.01) { queue.move_pointer(to) }
}

fn run(options: Options, has_background: Bool = false) {
  var rng = random.new(7), refreshes = 0
  var queue = Queue(width, height, options), viewer = Viewer(width, height), link = Link(0)
  noise = List.filled_by(1001 * 1000, _ => u32.wrap(rng.next()))
  for round in 0..12 {
    link.bytes_per_second = [0, 2_000_000, 10_000_000][round % 3]
    for _ in 0..rng.between(1000, 10_000) {
      if has_background and rng.chance(0.01) {
        queue.set_background(Rect {
          x: rng.below(840),
          y: rng.below(660),
          width: 3000,
          height: 1500,
        })
      }

      was_due = queue.is_refresh_due
      draw_at_random(edit queue, edit rng, noise)
      if queue.is_refresh_due and not was_due { refreshes += 1 }
      _ = link.run(1ms, edit queue, edit viewer)
    }

    link.bytes_per_second = 1_000_000
    _ = link.run(1h, edit queue, edit viewer)
    if viewer.screen.pixels != queue.source.pixels { panic("the screens differ") }
  }

  if refreshes == 0 { panic("the backlog never reached its limits") }
  Console.print("the screens matched after each of 12 rounds, with {refreshes} refreshes")
}

fn main() {
  run(Options {})
  run(Options { piece_size: 16_384 })
  run(Options {}, has_background: true)
  run(Options { piece_size: 16_384 }, has_background: true)
}
