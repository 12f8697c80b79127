// A key doesn't wait for other pictures, unless a copy has to read its place first.

import random
import ../sendqueue { Options, Point, Rect }
import ./helpers { draw_on, parse, rect, roomy, send_one }
import ./plain { overlap, random_draw, random_rect }
import ./wired { Wired, small }

const key = rect(700, 900, 8, 16)
const video = rect(0, 0, 16, 16)

// Returns a screen with a far picture waiting, in a log that's just above the pointer.
fn chat(options: Options) -> Wired {
  var wired = Wired(options)
  _ = wired.point_at(700, 900)
  wired.put(rect(100, 100, 1200, 700))
  wired
}

fn scroll(edit wired: Wired) {
  wired.queue.copy_rect(rect(100, 116, 1200, 768), Point { x: 100, y: 100 })
}

fn expect_key_first(edit wired: Wired) {
  wired.put(key)
  wired.carry(525)
  expect wired.shows(key) and parse(wired.stream).map(draw => draw.target()) == [key]
  _ = wired.finish()
}

test "a key at the pointer doesn't wait for a log that has scrolled and has a new line of glyphs" {
  var wired = chat(each(Options { piece_size: 16_384 }, Options { piece_size: 1400 }, Options {}))
  scroll(edit wired)
  for n in 0..each(81, 82, 150) { wired.put(rect(100 + 8 * n, 868, 8, 16)) }
  expect_key_first(edit wired)
}

test "a key at the pointer doesn't wait for a log that has scrolled many times" {
  var wired = chat(Options { piece_size: 16_384 })
  wired.queue.set_background(each(none, some(rect(1400, 100, 400, 300))))
  for _ in 0..each(8, 40) {
    scroll(edit wired)
    wired.put(rect(100, 868, 1200, 16))
  }

  expect_key_first(edit wired)
}

// Copies read all around the pointer but for one place, and then it's all drawn on. The picture
// that has that place may go in pieces, and only the piece that's on it can go first.
test "what's free near the pointer goes first, however many updates and pieces wait" (seed: u32) {
  var rng = random.new(seed)
  var wired = Wired(Options { ..roomy, piece_size: 29, pointer_radius: 8 }, 40, 16)
  wired.queue.move_pointer(Point { x: 7, y: 8 })
  free = rect(2 * rng.below(8), 2 * rng.below(8), 2, 2)
  for _ in 0..rng.below(150) {
    read = random_rect(edit rng, 16, 16)
    if not overlap(read, free) {
      wired.queue.copy_rect(read, Point { x: 20 + read.x, y: read.y })
    }
  }

  if each(false, true) {
    wired.put(rect(0, 0, 16, 16))
  } else {
    for n in 0..64 { wired.put(rect(n % 8 * 2, n / 8 * 2, 2, 2)) }
  }

  while not wired.shows(free) {
    next = send_one(edit wired.queue)
    wired.viewer.receive(next)
    expect parse(next)[0].target().x < 16
  }
}

test "whatever else is drawn, a key at the pointer waits for a few pieces at most" (seed: u32) {
  var rng = random.new(seed)
  var wired = Wired(Options { ..small, max_updates: rng.between(1, 200) }, 16, 16)
  dot = rect(rng.below(16), rng.below(16), 1, 1)
  wired.queue.move_pointer(Point { x: dot.x, y: dot.y })
  if rng.chance(0.5) { wired.queue.set_background(random_rect(edit rng, 16, 16)) }

  // Copies may draw on the key's place until it's typed, but none reads it.
  var scene = List.filled_by(rng.between(1, 8), _ => random_draw(edit rng, 16, 16))
  scene.retain(draw => not (draw is :copy_rect(from, _) and overlap(from, dot)))
  speed = rng.between(1, 100)
  for _ in 0..rng.below(100) {
    for draw in scene { draw_on(edit wired.queue, draw) }
    wired.carry(speed)
  }

  wired.queue.put(dot, [0xffff_ffff])
  for _ in 0..4 {
    for draw in scene {
      if not overlap(draw.target(), dot) { draw_on(edit wired.queue, draw) }
    }

    wired.carry(29)
  }

  expect wired.shows(dot)
}

test "a key doesn't wait for a frame of a video that was once copied to its place" (seed: u32) {
  type_on_old_copies(seed)
}

// Part of the video that's copied after each of some frames.
data Mirror { from: Rect, to: Point, first: Int, last: Int }

fn play(edit wired: Wired, frame: Int, mirrors: [Mirror]) {
  wired.put(video)
  for mirror in mirrors {
    if mirror.first <= frame <= mirror.last { wired.queue.copy_rect(mirror.from, mirror.to) }
  }
}

// The key's window is below the video, and a mirror that stays open may be below that.
fn type_on_old_copies(seed: u32) {
  var rng = random.new(seed), wired = Wired(small, 16, 48)
  dot = rect(rng.below(16), 16 + rng.below(16), 1, 1)
  (has_background, has_pointer) = each((true, false), (true, true), (false, true))
  if has_background { wired.queue.set_background(video) }
  if has_pointer { wired.queue.move_pointer(Point { x: dot.x, y: dot.y }) }
  (frames, speed) = (rng.between(1, 100), rng.between(30, 200))
  var mirrors = List.filled_by(rng.between(1, 3), _ => {
    from = if rng.chance(0.5) { video } else { random_rect(edit rng, 16, 16) }
    to = Point { x: rng.below(17 - from.width), y: 16 + rng.below(17 - from.height) }
    first = rng.below(frames)
    last = if rng.chance(0.5) { first } else { rng.between(first, frames - 1) }
    Mirror { from, to, first, last }
  })

  if rng.chance(0.5) {
    mirrors.push(Mirror { from: video, to: Point { x: 0, y: 32 }, first: 0, last: Int.max_value() })
  }

  for frame in 0..frames {
    play(edit wired, frame, mirrors)
    wired.carry(speed)
  }

  if rng.chance(0.5) { wired.queue.fill(rect(0, 16, 16, 16), 7) }
  if rng.chance(0.5) { wired.put(dot) } else { wired.queue.fill(dot, 0xffff_ffff) }
  typed_at = wired.stream.size
  while not wired.shows(dot) {
    expect wired.stream.size - typed_at < 4 * 16 * 16
    play(edit wired, frames, mirrors)
    wired.carry(29)
  }

  _ = wired.finish()
}

test "a second video holds up a key for only a few frames, however it's cut up" (seed: u32) {
  set_time_limit(120s)
  type_beside_blocks(seed)
}

// The link carries a few pieces for each frame, either after it or while it's being drawn.
fn type_beside_blocks(seed: u32) {
  var rng = random.new(seed), wired = Wired(small, 16, 33), blocks: List<Rect> = [video]
  wired.queue.set_background(video)
  (across, down) = (1 << rng.below(5), 1 << rng.below(5))
  for y in 16..32 by down {
    for x in 0..16 by across { blocks.push(rect(x, y, across, down)) }
  }

  if rng.chance(0.5) { rng.shuffle(edit blocks) }
  is_gradual = rng.chance(0.5)
  sends =
    List.filled_by(rng.between(4, 8), _ => if is_gradual { rng.below(blocks.size) } else { 0 })
  var dot = rect(0, 32, 1, 1), typed_at = 0, seen = copy wired.viewer.screen.pixels
  for frame in 1..=200 {
    if wired.shows(dot) and rng.chance(0.2) {
      (dot.x, typed_at) = (rng.below(16), frame)
      wired.put(dot)
    }

    for at, block in blocks {
      wired.carry(29 * sends.count(before => before == at))
      wired.put(block)
    }

    expect wired.shows(dot) or frame - typed_at < 5

    // Both videos keep moving.
    if frame % 100 == 0 {
      expect every at in 0..16 * 32 { wired.viewer.screen.pixels[at] != seen[at] }
      seen = copy wired.viewer.screen.pixels
    }
  }

  _ = wired.finish()
}
