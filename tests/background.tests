// What draws wholly inside the background gives way to the rest of the screen.

import random
import ../sendqueue { Options, Point, Queue, Rect }
import ./helpers { draw_on, rect, roomy, sent }
import ./plain { Draw, random_draw, random_rect }
import ./plain_order { in_plain_order }
import ./wired { Wired, pieces, screen, small }

const frame = rect(100, 100, 640, 360)
const key = rect(1500, 900, 8, 16)
const panel = rect(1000, 600, 200, 200)
const whole = Options {}

fn with_background(options: Options) -> Wired {
  var wired = Wired(options)
  wired.queue.set_background(frame)
  wired
}

fn draw_all_three(edit wired: Wired) {
  wired.put(frame)
  wired.put(key)
  wired.queue.fill(panel, 7)
  expect wired.queue.unsent_bytes() == 922_151
}

test "others move ahead of the background, and keep their order" {
  var wired = with_background(whole)
  draw_all_three(edit wired)
  expect wired.finish() == [key, panel, frame]
}

test "a background applies to what's already waiting, and replaces the last" {
  var wired = Wired(whole)
  wired.queue.set_background(each(none, some(key)))
  draw_all_three(edit wired)
  wired.queue.set_background(frame)
  expect wired.queue.unsent_bytes() == 922_151 and not wired.queue.is_refresh_due
  expect wired.finish() == [key, panel, frame]
}

test "a background of none, or one with no pixels, stops anything from giving way" {
  var wired = with_background(whole)
  draw_all_three(edit wired)
  wired.queue.set_background(each(none, some(rect(100, 100, 0, 360)), some(rect(1920, 0, 0, 0))))
  expect wired.finish() == [frame, key, panel]
}

test "an update that's only partly inside the background doesn't give way" {
  shifted = each(
    rect(99, 100, 640, 360),
    rect(101, 100, 640, 360),
    rect(100, 99, 640, 360),
    rect(100, 101, 640, 360),
  )

  var wired = with_background(whole)
  for area in [shifted, key] { wired.put(area) }
  expect wired.finish() == [shifted, key]
}

test "each piece of a block gives way only if it's wholly inside the background" {
  var wired = with_background(pieces)
  for area in [rect(99, 100, 640, 360), key] { wired.put(area) }
  wired.carry(100_000)
  expect wired.shows(key)
  expect wired.finish()[..9].map(area => area.x) == [99].repeat(7) + [1500, 128]
}

test "a key waits only for the piece that has begun" {
  var wired = with_background(pieces)
  wired.put(frame)
  wired.carry(each(1000, 100_000))
  wired.put(key)
  wired.carry(16_908)
  expect wired.shows(key)
  _ = wired.finish()
}

test "with no piece size, a frame that has begun is finished first" {
  var wired = with_background(whole)
  wired.put(frame)
  wired.carry(1000)
  wired.put(key)
  expect wired.finish() == [frame, key]
}

test "a key doesn't wait for a copy that's waiting for the background" {
  var wired = with_background(pieces)
  wired.put(frame)
  wired.queue.copy_rect(rect(100, 100, 160, 90), Point { x: 1000, y: 600 })
  wired.put(key)
  wired.carry(525)
  expect wired.shows(key)
  _ = wired.finish()
}

test "a copy is judged by where it draws" {
  var wired = with_background(whole)
  wired.queue.copy_rect(panel, Point { x: 100, y: 100 })
  wired.queue.copy_rect(rect(400, 100, 8, 16), Point { x: key.x, y: key.y })
  expect wired.finish() == [key, rect(100, 100, 200, 200)]
}

test "what's near the pointer still comes first, also inside the background" {
  areas = [rect(700, 400, 8, 16), key, rect(296, 292, 8, 16)]
  var wired = with_background(each(whole, pieces))
  _ = wired.point_at(300, 300)
  for area in areas { wired.put(area) }
  expect wired.finish() == areas.reversed()
}

test "what a near update is waiting for comes first, also inside the background" {
  picture = rect(700, 400, 8, 16)
  var wired = with_background(whole)
  _ = wired.point_at(300, 300)
  for area in [picture, key] { wired.put(area) }
  wired.queue.copy_rect(picture, Point { x: 300, y: 300 })
  expect wired.finish() == [picture, rect(300, 300, 8, 16), key]
}

test "a background that's off the screen is refused, and the last one stays" {
  off = each(rect(1900, 0, 21, 10), rect(0, -1, 1, 1), rect(0, 0, -1, 1), rect(1921, 0, 0, 0))
  var wired = with_background(whole)
  expect wired.queue.set_background(off) fails :off_screen(_)
  draw_all_three(edit wired)
  expect wired.finish() == [key, panel, frame]
}

test "naming a background leaves a drained queue drained, and a refresh due" {
  var wired = with_background(each(whole, pieces))
  expect wired.queue.is_drained()
  wired.queue.refresh()
  unsent = wired.queue.unsent_bytes()
  wired.queue.set_background(screen)
  expect wired.queue.is_refresh_due and wired.queue.unsent_bytes() == unsent
}

test "a refresh's bytes are the same as with no background" {
  var streams = List<List<u8>>()
  for background in [none, some(frame)] {
    var wired = Wired()
    wired.queue.set_background(background)
    wired.queue.refresh()
    _ = wired.finish()
    streams.push(wired.stream)
  }

  is_same = streams[0] == streams[1]
  expect is_same
}

test "nothing gives way until the last piece of a refresh has begun" {
  (inside, outside) = (rect(0, 0, 1, 1), rect(7, 7, 1, 1))
  var wired = Wired(small, 8, 8)
  wired.queue.set_background(rect(0, 0, 4, 4))
  wired.queue.refresh()
  wired.carry(29)
  for area in [inside, outside] { wired.put(area) }
  expect wired.finish()[15..] == [rect(6, 6, 2, 2), outside, inside]
}

// Returns an 8 by 8 screen whose top six rows are the background, and have begun a frame.
fn playing(options: Options = small) -> Wired {
  var wired = Wired(options, 8, 8)
  wired.queue.set_background(rect(0, 0, 8, 6))
  wired.put(rect(0, 0, 8, 6))
  wired.carry(29)
  wired
}

test "the head start is the pixels outside, and then the background gets half of the link" {
  var wired = playing()

  // Naming the background again doesn't renew the head start, but a drain does.
  for _ in 0..2 {
    for _ in 0..9 {
      wired.queue.set_background(rect(0, 0, 8, 6))
      wired.put(rect(0, 6, 2, 2))
      wired.carry(29)
    }

    // It's 77 bytes, and each of these takes 29.
    expect wired.finish()[1..10].map(area => area.y == 6)
      == [true, true, true, false, true, false, true, false, true]
    wired.stream.clear()
    wired.put(rect(0, 0, 8, 6))
    wired.carry(29)
  }
}

test "the head start is no more than max_bytes" {
  var wired = Wired(Options { ..small, max_bytes: 4 * 13 }, 8, 8)
  wired.queue.set_background(rect(0, 0, 2, 1))
  for x in 0..2 { wired.queue.fill(rect(x, 0, 1, 1), 7) }
  for _ in 0..6 {
    wired.carry(13)
    wired.queue.fill(rect(7, 7, 1, 1), 7)
  }

  expect wired.finish().map(area => area.x) == [0, 7, 7, 7, 7, 1, 7]
}

test "what was waiting when the round began needs no head start" {
  var wired = Wired(small, 8, 8)
  wired.queue.set_background(rect(0, 0, 8, 7))
  for y in [0, 7] {
    for x in 0..8 { wired.put(rect(x, y, 1, 1)) }
  }

  expect wired.finish().map(area => area.y) == [7].repeat(8) + [0].repeat(8)
}

test "a key still moves ahead when the pointer is on the video, and has used up its head start" {
  dot = rect(0, 7, 1, 1)
  var wired = playing()
  wired.queue.move_pointer(Point { x: 7, y: 5 })
  for _ in 0..each(4..=8) {
    wired.put(rect(0, 0, 8, 6))
    wired.carry(29)
  }

  wired.put(dot)
  wired.put(rect(0, 0, 8, 6))
  wired.carry(29 + 17)
  expect wired.shows(dot)
  _ = wired.finish()
}

test "the pointer's area keeps half of the link, however busy the rest is" {
  var wired = playing()
  wired.queue.move_pointer(Point { x: 7, y: 7 })
  for _ in 0..22 {
    for x in [0, 6] { wired.put(rect(x, 6, 2, 2)) }
    wired.carry(29)
  }

  last = wired.finish()[11..23]
  expect [rect(6, 6, 2, 2), rect(0, 6, 2, 2)].map(area => last.count(sent => sent == area))
    == [6, 3]
}

test "a second video outside keeps all of its pieces moving, however often the background is named" {
  var wired = playing()
  for _ in 0..16 {
    wired.queue.set_background(rect(0, 0, 8, 6))
    wired.put(rect(0, 6, 8, 2))
    wired.carry(29)
  }

  outside = wired.finish().filter(area => area.y == 6)
  expect outside[..8].map(area => area.x) == [0, 2, 4, 6].repeat(2)
}

test "a key doesn't wait for the rest of a second video's frame once there's a newer one" {
  dot = rect(7, 7, 1, 1)
  var wired = playing()
  wired.put(rect(0, 6, 6, 2))
  wired.carry(29)
  wired.put(dot)
  is_newer = each(false, true)
  if is_newer { wired.put(rect(0, 6, 6, 2)) }
  expect wired.finish().filter(area => area.y >= 6).find(dot) == if is_newer { 1 } else { 3 }
}

test "keys go ahead of a second video's own turns, which keep half of the link" {
  var wired = Wired(small, 8, 8)
  wired.queue.set_background(rect(0, 0, 8, 2))
  for area in [rect(0, 2, 8, 4), rect(0, 0, 8, 2)] { wired.put(area) }
  wired.carry(29)
  for x in 0..4 { wired.put(rect(x, 7, 1, 1)) }
  wired.put(rect(0, 2, 8, 4))
  expect wired.finish()[1..8].map(area => area.y == 7)
    == [true, true, false, true, true, false, false]
}

test "an earlier update that has to wait doesn't keep a key behind the second video" {
  dot = rect(7, 7, 1, 1)
  var wired = playing()
  wired.put(rect(0, 6, 6, 2))
  wired.carry(29)
  wired.queue.copy_rect(rect(7, 5, 1, 1), Point { x: 6, y: 6 })
  wired.queue.copy_rect(rect(6, 6, 1, 1), Point { x: 7, y: 6 })
  for area in [dot, rect(0, 6, 6, 2)] { wired.put(area) }
  expect wired.finish()[2] == dot
}

test "a second video that's drawn as small blocks keeps them all moving" {
  var wired = playing()
  for _ in 0..16 {
    for x in 0..8 by 2 { wired.put(rect(x, 6, 2, 2)) }
    wired.carry(29)
  }

  outside = wired.finish().filter(area => area.y == 6)
  expect outside[..8].map(area => area.x) == [0, 2, 4, 6].repeat(2)
}

test "naming the same background again doesn't hold up a key behind a video of small blocks" {
  (background, dot) = (rect(0, 0, 8, 2), rect(7, 7, 1, 1))
  var streams = List<List<u8>>()
  for is_named_again in [false, true] {
    var wired = Wired(Options { max_bytes: 20_000, piece_size: 29 }, 8, 8)
    wired.queue.set_background(background)
    for time in 1..=20 {
      if is_named_again { wired.queue.set_background(background) }
      wired.put(background)
      for n in 0..8 { wired.put(rect(n % 4 * 2, 2 + n / 4 * 2, 2, 2)) }
      if time == 2 { wired.put(dot) }
      wired.carry(29)
    }

    expect wired.finish()[3] == dot
    streams.push(wired.stream)
  }

  expect streams[0] == streams[1]
}

test "what moves ahead of the background counts toward the last resort" {
  (video, dot) = (rect(0, 0, 200, 4), rect(0, 5, 1, 1))
  var wired = Wired(Options { max_bytes: 6000 }, 200, 6)
  wired.queue.set_background(video)
  for columns in 1..=51 {
    expect not wired.queue.is_refresh_due
    wired.put(video)
    wired.put(rect(columns, 0, 200 - columns, 4))
    wired.queue.fill(dot, u32(columns))
    if columns < 51 { wired.carry(26 + 16 * columns) }
  }

  // A round may send 21,626 bytes, which the video alone hasn't.
  expect wired.queue.is_refresh_due and wired.stream.size == 21_700
  expect 13 * wired.finish().count(area => area == dot) == 650
}

test "a key doesn't wait, however many copies before it are waiting for the background" {
  var wired = with_background(pieces)
  wired.put(frame)
  for y in 0..360 {
    wired.queue.copy_rect(rect(100, 100 + y, 640, 1), Point { x: 800, y: 859 - y })
  }

  wired.carry(each(0, 1000))
  wired.put(key)
  wired.carry(16_908)
  expect wired.shows(key)
  _ = wired.finish()
}

test "a copy moves ahead as soon as what it reads has gone" {
  var wired = playing()
  wired.queue.copy_rect(rect(2, 0, 4, 1), Point { x: 0, y: 7 })
  expect wired.finish()[1..4] == [rect(2, 0, 2, 2), rect(4, 0, 2, 2), rect(0, 7, 4, 1)]
}

test "a copy takes ahead the pieces that it reads" {
  var wired = Wired(small, 8, 8)
  wired.queue.set_background(rect(0, 0, 8, 6))
  wired.put(rect(0, 0, 8, 6))
  wired.queue.copy_rect(rect(5, 5, 2, 1), Point { x: 0, y: 7 })
  expect wired.finish()[..3] == [rect(4, 4, 2, 2), rect(6, 4, 2, 2), rect(0, 7, 2, 1)]
}

test "a copy that's made again with each frame takes no pieces ahead" {
  var wired = playing()
  for _ in 0..11 {
    wired.put(rect(0, 0, 8, 6))
    wired.queue.copy_rect(rect(0, 0, 4, 2), Point { x: 0, y: 6 })
    wired.carry(29)
  }

  expect wired.finish()[..12] == List.filled_by(12, n => rect(n % 4 * 2, n / 4 * 2, 2, 2))
}

test "a copy into the background that holds up a key goes ahead with it, even behind a mirror" {
  var wired = with_background(pieces)
  wired.put(frame)
  wired.queue.copy_rect(rect(100, 100, 640, 300), Point { x: 800, y: 100 })
  wired.queue.copy_rect(key, Point { x: 700, y: 440 })
  wired.put(key)
  expect wired.finish()[..2] == [rect(700, 440, 8, 16), key]
}

test "whatever plays in the background, a key doesn't wait for a whole frame" (seed: u32) {
  type_beside_video(seed)
}

test "a key doesn't wait for a frame when a scroll under the pointer is waiting for every turn" {
  type_beside_video(3078615217)
}

fn type_beside_video(seed: u32) {
  (video, dot) = (rect(0, 0, 16, 16), rect(15, 19, 1, 1))
  var rng = random.new(seed), wired = Wired(small, 16, 20), typed_at = 0
  wired.queue.set_background(video)
  wired.queue.move_pointer(each(none, some(Point { x: rng.below(16), y: rng.below(20) })))
  scene = List.filled_by(rng.below(4), _ => random_draw(edit rng, 16, 16))
  mirrored = random_rect(edit rng, 16, 3)
  is_mirrored = rng.chance(0.5)
  speed = rng.between(10, 200)
  while wired.stream.size < 8000 {
    wired.put(video)
    for draw in scene { draw_on(edit wired.queue, draw) }
    if is_mirrored { wired.queue.copy_rect(mirrored, Point { x: 0, y: 16 }) }
    if wired.shows(dot) and rng.chance(0.2) {
      wired.put(dot)
      typed_at = wired.stream.size
    }

    wired.carry(speed)
    expect wired.shows(dot) or wired.stream.size - typed_at < 4 * 16 * 16
  }

  _ = wired.finish()
}

test "a backlog of up to 16 updates is sent in the order that a plain version chooses" (seed: u32) {
  check_order(seed)
}

test "an update that the pointer's area has released keeps its place in the order" {
  check_order(411884740)
}

fn check_order(seed: u32) {
  var rng = random.new(seed), queue = Queue(20, 20, Options { ..roomy, pointer_radius: 1 })
  var waiting = List<Draw>()
  for _ in 0..rng.below(30) {
    var drawn = copy queue
    draw_on(edit drawn, random_draw(edit rng, 20, 20))
    var drained = copy drawn
    backlog = sent(edit drained)
    if backlog.size <= 16 { (queue, waiting) = (drawn, backlog) }
  }

  background = if rng.chance(0.5) { rect(2, 2, 16, 16) } else { random_rect(edit rng, 20, 20) }
  x = each(10, -10)
  queue.set_background(background)
  queue.move_pointer(Point { x, y: 10 })
  expect sent(edit queue) == in_plain_order(waiting, rect(x - 1, 9, 3, 3), background)
}
