import random
import ../sendqueue { Options, PieceSize, Point, Queue }
import ./helpers { counting, draw_on, rect, roomy, send_one, sent }
import ./plain { Draw, random_draw }
import ./wired { Wired }

fn sent_for(draws: [Draw]) -> List<Draw> {
  var queue = Queue(8, 8, roomy)
  for draw in draws { draw_on(edit queue, draw) }
  sent(edit queue)
}

test "only the last of many frames is sent" {
  frames = List.filled_by(100, n => Draw.put(rect(1, 1, 6, 6), counting(n, 36)))
  expect sent_for(frames) == [frames[99]]
}

test "a block that's covered in the middle leaves four slices" {
  expect sent_for([:put(rect(0, 0, 4, 4), counting(0, 16)), :fill(rect(1, 1, 2, 2), 99)]) == [
    :put(rect(0, 0, 4, 1), [0, 1, 2, 3]),
    :put(rect(0, 1, 1, 2), [4, 8]),
    :put(rect(3, 1, 1, 2), [7, 11]),
    :put(rect(0, 3, 4, 1), [12, 13, 14, 15]),
    :fill(rect(1, 1, 2, 2), 99),
  ]
}

test "the part that a queued copy needs is kept, and the rest is trimmed" {
  moved = Draw.copy_rect(rect(0, 1, 4, 1), Point { x: 0, y: 7 })
  cover = Draw.fill(rect(0, 0, 4, 4), 99)
  expect sent_for([:put(rect(0, 0, 4, 4), counting(0, 16)), moved, cover])
    == [:put(rect(0, 1, 4, 1), [4, 5, 6, 7]), moved, cover]
}

test "a scroll doesn't trim what it's about to read" {
  scroll = Draw.copy_rect(rect(0, 1, 2, 2), Point { x: 0, y: 0 })
  expect sent_for([:put(rect(0, 0, 2, 3), counting(0, 6)), scroll])
    == [:put(rect(0, 1, 2, 2), [2, 3, 4, 5]), scroll]
}

test "a copy doesn't protect what was drawn after it" {
  moved = Draw.copy_rect(rect(0, 0, 2, 2), Point { x: 5, y: 5 })
  last = Draw.fill(rect(0, 0, 2, 2), 2)
  expect sent_for([moved, :fill(rect(0, 0, 2, 2), 1), last]) == [moved, last]
}

test "a copy that's covered no longer protects its source" {
  moved = Draw.copy_rect(rect(0, 0, 2, 2), Point { x: 5, y: 5 })
  cover = Draw.fill(rect(0, 0, 8, 8), 2)
  expect sent_for([:fill(rect(0, 0, 2, 2), 1), moved, cover]) == [cover]
}

test "a copy needs only the last of the frames that were drawn on its source" {
  video = rect(0, 0, 2, 2)
  var draws = List<Draw>()
  for n in 0..20 {
    draws.extend([:put(video, counting(n, 4)), :copy_rect(video, Point { x: 5, y: 5 })])
  }

  draws.push(:put(video, counting(20, 4)))
  expect sent_for(draws) == draws.last_items(3)
}

test "lines that have scrolled out of a window aren't sent" {
  var draws = List<Draw>()
  for line in 0..20 {
    draws.push(:copy_rect(rect(0, 1, 1, 3), Point { x: 0, y: 0 }))
    draws.push(:put(rect(0, 3, 1, 1), [u32(line)]))
  }

  lines =
    sent_for(draws).filter_map(draw => if draw is :put(_, [line]) { some(line) } else { none })
  expect lines == [16, 17, 18, 19]
}

test "the limits apply to what's left after trimming" {
  var queue = Queue(8, 8, Options { max_updates: 1, max_bytes: 13 + 4 * 4 })
  for n in 0..20 { queue.put(rect(0, 0, 2, 2), counting(n, 4)) }
  expect not queue.is_refresh_due
  expect sent(edit queue) == [:put(rect(0, 0, 2, 2), counting(19, 4))]
}

test "too many slices become a refresh" {
  var wired = Wired(Options { max_updates: 10, max_bytes: 5000 }, 40, 3)
  for x in 0..10 { wired.queue.fill(rect(2 * x, 0, 1, 3), u32(x + 1)) }
  wired.queue.fill(rect(0, 1, 40, 1), 99)
  expect wired.queue.is_refresh_due
  _ = wired.finish()
}

test "slices that use up the spare places partway through a trim become a refresh" {
  var wired = Wired(Options { max_updates: 5, max_bytes: 5000 }, 24, 12)
  wired.queue.put(rect(0, 0, 12, 12), counting(1, 144))
  for n in 0..2 {
    wired.queue.copy_rect(rect(4 + 3 * n, 1, 1, 10), Point { x: 12 + n, y: 2 })
    wired.queue.copy_rect(rect(1, 4 + 3 * n, 10, 1), Point { x: 12, y: n })
  }

  expect not wired.queue.is_refresh_due
  wired.queue.fill(rect(1, 1, 10, 10), 999)
  expect wired.queue.is_refresh_due
  _ = wired.finish()
}

test "the picture is right when copies cut an update into more slices than a region holds" {
  var wired = Wired(roomy, 41, 42)
  wired.queue.put(rect(0, 0, 41, 41), counting(1, 41 * 41))
  for n in 0..40 {
    wired.queue.copy_rect(rect(n, n * 7 % 40, 1, 1), Point { x: n, y: 41 })
  }

  wired.queue.fill(rect(0, 0, 41, 41), 0xffff)
  expect not wired.queue.is_refresh_due
  _ = wired.finish()
}

// The plain version of trimming. It keeps each update as a list of single pixels.
type Ink = color(u32) | from(Int, Int)
data Dot { x: Int, y: Int, ink: Ink }

fn dots_of(draw: Draw) -> List<Dot> {
  target = draw.target()
  List.filled_by(target.width * target.height, i => {
    across = i % target.width
    down = i / target.width
    ink: Ink = match draw {
      :fill(_, color) => :color(color)
      :put(_, pixels) => :color(pixels[i])
      :copy_rect(from, _) => :from(from.x + across, from.y + down)
    }

    Dot { x: target.x + across, y: target.y + down, ink }
  })
}

fn add_plainly(edit waiting: List<List<Dot>>, draw: Draw) {
  // A copy to its own place does nothing.
  dots = dots_of(draw).filter(dot => dot.ink != :from(dot.x, dot.y))
  var covered = Set<(Int, Int)>()
  waiting.push(dots)
  for age in reverse 0..waiting.size {
    waiting[age].retain(dot => not covered.has((dot.x, dot.y)))
    covered.extend(waiting[age].map(dot => (dot.x, dot.y)))
    for dot in waiting[age] {
      if dot.ink is :from(x, y) { _ = covered.swap_remove((x, y)) }
    }
  }
}

// Returns what each pixel is painted with, in order.
fn histories(updates: [List<Dot>]) -> List<List<Ink>> {
  var inks = List.filled(64, List<Ink>())
  for dots in updates {
    for dot in dots { inks[dot.y * 8 + dot.x].push(dot.ink) }
  }

  inks
}

test "exactly the pixels that a plain version keeps are sent" (seed: u32) {
  var rng = random.new(seed), waiting = List<List<Dot>>()
  draws = List.filled_by(rng.below(30), _ => random_draw(edit rng, 8, 8))
  for draw in draws { add_plainly(edit waiting, draw) }
  expect histories(sent_for(draws).map(dots_of)) == histories(waiting)
}

// Plays the updates as a viewer would, and returns the dots that are painted over before any copy
// has read them.
fn wasted_dots(updates: [Draw]) -> List<Dot> {
  var unread = Map<(Int, Int), Dot>(), wasted = List<Dot>()
  for dots in updates.map(dots_of) {
    for dot in dots {
      if dot.ink is :from(x, y) { _ = unread.swap_remove((x, y)) }
    }

    for dot in dots {
      if unread.get((dot.x, dot.y)) is some(under) { wasted.push(under) }
      unread[(dot.x, dot.y)] = dot
    }
  }

  wasted
}

test "after any draw, nothing that's waiting would be sent only to be painted over" (seed: u32) {
  var rng = random.new(seed), queue = Queue(8, 8, roomy)
  for _ in 0..30 {
    draw_on(edit queue, random_draw(edit rng, 8, 8))
    var drained = copy queue
    expect wasted_dots(sent(edit drained)) == []
  }
}

test "while the link runs, no fill, block or piece waits only to be painted over" (seed: u32) {
  piece_size = each(none, some(PieceSize(29)))
  var rng = random.new(seed), queue = Queue(8, 8, Options { ..roomy, piece_size })
  for _ in 0..60 {
    if rng.chance(0.3) { _ = send_one(edit queue) }
    draw_on(edit queue, random_draw(edit rng, 8, 8))
    var drained = copy queue
    expect wasted_dots(sent(edit drained)).filter(dot => dot.ink is :color(_)) == []
  }
}
