// The limits count what's left after trimming, so a backlog becomes a refresh when it has to, and
// no sooner.

import random
import ../sendqueue { Limit, Options, Point, Queue }
import ./helpers { draw_on, rect, roomy, sent }
import ./plain { Draw, random_draw }

test "by default, 4,096 updates can wait, and one more is too many" {
  var queue = Queue(200, 200)
  for n in 0..4096 { queue.fill(rect(n % 200, n / 200, 1, 1), 1) }
  expect not queue.is_refresh_due
  queue.fill(rect(199, 199, 1, 1), 1)
  expect queue.is_refresh_due
}

test "a full backlog has room to split one update before it drops the others" {
  limit = each(5, 6, 20)
  var queue = Queue(30, 30, Options { max_updates: limit })
  for n in 1..limit { queue.fill(rect(n, 1, 1, 1), 1) }

  // This is the newest, so it's cut first. It's beside the others, and the cover cuts it in three.
  queue.fill(rect(0, 2, 30, 28), 2)
  queue.fill(rect(1, 1, 28, 10), 3)
  expect not queue.is_refresh_due and sent(edit queue).size == 4
}

test "a full backlog has room to split half of its updates before it drops the other half" {
  var queue = Queue(40, 40, Options { max_updates: 21 })
  for x in 0..11 { queue.fill(rect(x, 1, 1, 1), 1) }
  for x in 11..21 { queue.fill(rect(x, 0, 1, 3), 2) }
  queue.fill(rect(0, 1, 40, 1), 3)
  expect not queue.is_refresh_due and sent(edit queue).size == 21
}

test "copies can cut a new update's area into 64 rectangles, and all of those are trimmed" {
  copies = each(63, 64)
  width = 2 * copies + 1
  var queue = Queue(width, 2, roomy)
  queue.fill(rect(0, 0, width, 1), 1)
  for n in 0..copies {
    queue.copy_rect(rect(2 * n + 1, 0, 1, 1), Point { x: n, y: 1 })
  }

  queue.fill(rect(0, 0, width, 1), 2)

  // Each copy needs one pixel of the first fill. A 65th rectangle leaves one more untrimmed.
  kept = sent(edit queue).sum(draw => if draw is :fill(area, 1) { area.width } else { 0 })
  expect kept == if copies == 63 { 63 } else { 64 + 1 }
}

test "past 64 rectangles, it's the smallest that are left untrimmed" {
  var queue = Queue(200, 20, roomy)
  queue.fill(rect(0, 0, 200, 10), 1)
  queue.copy_rect(rect(100, 5, 1, 1), Point { x: 0, y: 19 })
  for n in 0..100 { queue.fill(rect(2 * n, 0, 1, 1), 2) }
  queue.copy_rect(rect(0, 0, 200, 1), Point { x: 0, y: 18 })
  queue.fill(rect(0, 0, 200, 10), 3)

  // The dots fill up the rectangles first. Of the rows below them, only one pixel is needed.
  kept = sent(edit queue).filter(draw => draw is :fill(area, 1) and area.y > 0)
  expect kept == [:fill(rect(100, 5, 1, 1), 1)]
}

test "a backlog becomes a refresh just when an unlimited one passes the limits" (seed: u32) {
  var rng = random.new(seed)
  max_updates = rng.below(20)
  max_bytes = if rng.chance(0.5) { rng.below(600) } else { 20_000 }
  var queue = Queue(12, 12, Options { max_updates, max_bytes }), unlimited = Queue(12, 12, roomy)
  for _ in 0..60 {
    draw = random_draw(edit rng, 12, 12)
    draw_on(edit queue, draw)
    draw_on(edit unlimited, draw)
    var drained = copy unlimited
    is_too_large = sent(edit drained).size > max_updates or unlimited.unsent_bytes() > max_bytes
    expect queue.is_refresh_due == is_too_large
    if is_too_large { return }
  }
}

expect Limit.of(1 << 40) is not none and Limit.of(1 << 56) is none and Limit.of(-1) is none
