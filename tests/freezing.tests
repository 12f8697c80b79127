// Whatever is drawn, each pixel of the viewer soon shows a color that the source has had there
// since any given moment.

import random
import ../sendqueue { Options, PieceSize, Point, Queue, Viewer }
import ./helpers { draw_on, rect, send_up_to }
import ./plain { Draw, random_draw, random_rect }

// A queue and its viewer, which fails a test if a pixel is out of date for longer than README.md
// allows.
type Session {
  queue: Queue,
  viewer: Viewer,
  bound: Int,
  color: u32 = 0,

  // For each pixel that the viewer is behind on, the colors that the source has had since the
  // moment that was picked.
  behind: Map<Int, List<u32>> = Map(),
  waited: Int = 0,
  moments: Int = 0,
}

fn Session.new(width: Int, height: Int, options: Options, pointer: Point?) -> Session {
  var queue = Queue(width, height, Options { ..options, pointer_radius: 0 })
  queue.move_pointer(pointer)
  refresh = 13 + 4 * width * height
  both = (options.max_bytes else refresh) + refresh
  var bound = both * if pointer is none { 6 } else { 11 }
  if options.piece_size is some(size) {
    var refreshed = copy queue
    refreshed.refresh()
    with_headers = both * refreshed.unsent_bytes() / refresh
    piece = min(size, refresh)
    bound = if pointer is none {
      7 * with_headers + 2 * piece
    } else {
      13 * with_headers + 5 * piece
    }
  }

  Session { queue, viewer: Viewer(width, height), bound }
}

fn random_piece_size(edit rng: random.Rng) -> PieceSize { rng.between(17, 120) }

// Draws in a color that hasn't been used before.
fn Session.draw(edit self, draw: Draw) {
  @color += 1
  draw_on(edit @queue, match draw {
    :fill(area, _) => :fill(area, @color)
    :put(area, _) => :put(area, List.filled(area.width * area.height, @color))
    :copy_rect(_, _) => draw
  })

  for at, edit colors in @behind { colors.push_unique(@queue.source.pixels[at]) }
}

// Sends some bytes. Once the viewer has caught up with one moment, this picks the next.
fn Session.carry(edit self, limit: Size) {
  if @behind.is_empty() {
    for at, color in @queue.source.pixels { @behind[at] = [color] }
    @waited = 0
    @moments += 1
  }

  bytes = send_up_to(edit @queue, limit)
  @viewer.receive(bytes)
  @waited += bytes.size
  @behind.retain((at, colors) => not colors.has(@viewer.screen.pixels[at]))
  expect @behind.is_empty() or @waited < @bound
}

// Draws a random scene over and over. After each of its draws, the link carries some bytes, or
// none. Only a draw onto `large_backlog` bytes or more may make a refresh due.
fn play_scene(edit session: Session, edit rng: random.Rng, large_backlog: Int) {
  side = session.viewer.screen.width
  scene = List.filled_by(rng.between(2, 7), _ => random_draw(edit rng, side, side))
  var bytes = scene.map(_ => if rng.chance(0.3) { rng.below(30) } else { 0 })
  bytes[rng.below(scene.size)] += rng.between(1, 20)
  while session.moments < 10 {
    for at, draw in scene {
      may_refresh = session.queue.is_refresh_due or session.queue.unsent_bytes() >= large_backlog
      session.draw(draw)
      expect may_refresh or not session.queue.is_refresh_due
      if bytes[at] > 0 { session.carry(bytes[at]) }
    }
  }
}

// Copies that carry pixels around in a circle are all needed, so they can fill any backlog. Short
// of that, no refresh may become due.
fn play_with_room(seed: u32) {
  pointer = each(none, some(Point { x: 2, y: 2 }))
  var rng = random.new(seed), session = Session(5, 5, Options { max_bytes: 3000 }, pointer)
  play_scene(edit session, edit rng, large_backlog: 2500)
}

test "no scene freezes any pixel, or needs a refresh not to" (seed: u32) { play_with_room(seed) }
test "a scene whose copies fill the backlog freezes no pixel" { play_with_room(3450060635) }

test "no scene freezes any pixel under tight limits" (seed: u32) {
  var rng = random.new(seed)
  options = Options { max_updates: rng.below(20), max_bytes: rng.below(600) }
  var session = Session(6, 6, options, each(none, some(Point { x: 2, y: 2 })))
  play_scene(edit session, edit rng, large_backlog: 0)
}

test "no scene freezes any pixel when the backlog holds about ten screens" (seed: u32) {
  pointer = each(none, some(Point { x: 2, y: 2 }))
  var rng = random.new(seed), session = Session(5, 5, Options { max_bytes: 1000 }, pointer)
  play_scene(edit session, edit rng, large_backlog: 0)
}

test "frames that each add only a column to what's been sent freeze no pixel" {
  pointer = each(none, some(Point { x: 0, y: 0 }))
  var session = Session(200, 4, Options { max_bytes: 4000 }, pointer)
  for columns in 1..200 {
    session.draw(:put(rect(0, 0, 200, 4), []))
    session.draw(:put(rect(columns, 0, 200 - columns, 4), []))
    session.carry(13 + 4 * 4 * columns)
  }

  expect session.moments > 5
}

test "drawing that never repeats freezes no pixel" (seed: u32) {
  var rng = random.new(seed)
  options = Options { max_updates: rng.below(40), max_bytes: rng.below(1000) }
  var session = Session(8, 8, options, each(none, some(Point { x: 2, y: 2 })))
  speed = rng.between(1, 100)
  while session.moments < 10 {
    session.draw(random_draw(edit rng, 8, 8))
    session.carry(rng.between(1, speed))
  }
}

test "with pieces, no scene freezes any pixel, or needs a refresh not to" (seed: u32) {
  var rng = random.new(seed)
  options = Options { max_bytes: 3000, piece_size: random_piece_size(edit rng) }
  var session = Session(5, 5, options, each(none, some(Point { x: 2, y: 2 })))
  play_scene(edit session, edit rng, large_backlog: 2500)
}

test "with pieces, tight limits and repeated refreshes freeze no pixel" (seed: u32) {
  play_with_refreshes(seed, has_background: false)
}

fn play_with_refreshes(seed: u32, has_background: Bool) {
  var rng = random.new(seed)
  options = Options {
    max_updates: rng.below(20),
    max_bytes: rng.below(600),
    piece_size: random_piece_size(edit rng),
  }

  var session = Session(6, 6, options, each(none, some(Point { x: 2, y: 2 })))
  scene = List.filled_by(rng.between(1, 7), _ => random_draw(edit rng, 6, 6))
  (period, speed) = (rng.between(1, 30), rng.between(1, 60))
  var step = 0
  while session.moments < 10 {
    step += 1
    if has_background and rng.chance(0.1) {
      session.queue.set_background(random_rect(edit rng, 6, 6))
    }

    if step % period == 0 { session.queue.refresh() }
    if rng.chance(0.1) and session.queue.is_refresh_due { session.draw(:fill(rect(0, 0, 6, 6), 0)) }
    session.draw(scene[step % scene.size])
    if rng.chance(0.5) { session.carry(rng.between(1, speed)) }
  }
}

test "frames that drop every refresh, and each add only a column, freeze no pixel" {
  pointer = each(none, some(Point { x: 0, y: 0 }))
  is_refreshed = each(false, true)
  var session = Session(400, 2, Options { max_bytes: 4000, piece_size: 1613 }, pointer)
  for frame in 0..1000 {
    columns = 1 + frame % 199
    if is_refreshed { session.queue.refresh() }
    session.draw(:put(rect(0, 0, 400, 2), []))
    session.draw(:put(rect(columns, 0, 400 - columns, 2), []))
    session.carry(13 + 4 * 2 * columns)
  }

  expect session.moments > 5
}

test "with a background, no scene freezes any pixel, or needs a refresh not to" (seed: u32) {
  var rng = random.new(seed)
  options = Options { max_bytes: 3000, piece_size: each(none, some(random_piece_size(edit rng))) }
  var session = Session(5, 5, options, each(none, some(Point { x: 2, y: 2 })))
  session.queue.set_background(random_rect(edit rng, 5, 5))
  play_scene(edit session, edit rng, large_backlog: 2500)
}

test "tight limits, refreshes and a changing background freeze no pixel" (seed: u32) {
  play_with_refreshes(seed, has_background: true)
}

test "background frames that each add only a column, beside a busy area, freeze no pixel" {
  pointer = each(none, some(Point { x: 0, y: 5 }))
  var session = Session(200, 6, Options { max_bytes: 6000 }, pointer)
  session.queue.set_background(rect(0, 0, 200, 4))
  for frame in 0..600 {
    columns = 1 + frame % 199
    session.draw(:put(rect(0, 0, 200, 4), []))
    session.draw(:put(rect(columns, 0, 200 - columns, 4), []))
    for x in [0, 100] { session.draw(:put(rect(x, 4, 100, 2), [])) }
    session.carry(13 + 4 * 4 * columns)
  }

  expect session.moments > 5
}
