// Random sessions, which are checked against a plain screen.

import random
import ../sendqueue { Options, PieceSize, Point, Queue, Viewer }
import ./helpers { drain, draw_on, parse, send_up_to }
import ./plain { PlainScreen, random_draw, random_rect }

test "whenever the queue drains, the viewer matches the source" (seed: u32) {
  check_session(seed, 1 + seed % 12, 1 + seed / 12 % 12)
}

test "the viewer matches on a screen with more strips than a footprint has bits" (seed: u32) {
  (width, height) = each((1100, 2), (2, 1100))
  check_session(seed, width, height)
}

test "the viewer matches on the widest and the tallest screens" {
  (width, height) = each((0xffff, 1), (1, 0xffff))
  check_session(each(1, 2), width, height)
}

test "with a piece size, the viewer matches and no update is larger" (seed: u32) {
  check_session(seed, 1 + seed % 12, 1 + seed / 12 % 12, 17 + seed / 144 % each(16, 300))
}

test "with pieces, the viewer matches on the widest and the tallest screens" {
  (width, height) = each((0xffff, 1), (1, 0xffff))
  check_session(1, width, height, each(100, 16_384))
}

test "the viewer matches under a changing background, with or without pieces" (seed: u32) {
  piece_size: PieceSize? = each(none, some(17 + seed / 144 % 100))
  check_session(seed, 1 + seed % 12, 1 + seed / 12 % 12, piece_size, has_background: true)
}

fn check_session(
  seed: u32,
  width: Int,
  height: Int,
  piece_size: PieceSize? = none,
  has_background: Bool = false,
) {
  var rng = random.new(seed)
  screen_bytes = 13 + 4 * width * height
  options = Options {
    max_updates: if rng.chance(0.3) { rng.below(8) } else { 100 },
    max_bytes: if rng.chance(0.2) { none } else { some(rng.below(2000 + 3 * screen_bytes)) },
    pointer_radius: u16(rng.below(3)),
    piece_size,
  }

  var queue = Queue(width, height, options), viewer = Viewer(width, height)
  var expected = PlainScreen(width, height), stream = List<u8>()
  link_speed = rng.between(1, 100 + screen_bytes / 8)
  for _ in 0..4 {
    for _ in 0..rng.below(40) {
      if rng.chance(0.3) {
        queue.move_pointer(Point { x: rng.between(-2, width + 1), y: rng.between(-2, height + 1) })
      }

      if has_background and rng.chance(0.2) {
        queue.set_background(
          if rng.chance(0.1) { none } else { random_rect(edit rng, width, height) }
        )
      }

      if piece_size is not none and rng.chance(0.05) { queue.refresh() }
      draw = random_draw(edit rng, width, height)
      draw_on(edit queue, draw)
      expected.draw(draw)

      // At most one update has begun, and behind it there's a refresh or a backlog within its
      // limit. With pieces there may be both, and each pixel may have a header.
      unsent = queue.unsent_bytes()
      expect unsent
        < if piece_size is some(size) {
          size + 17 * (screen_bytes + (options.max_bytes else screen_bytes)) / 4
        } else {
          screen_bytes + max(screen_bytes, options.max_bytes else 0)
        }

      was_due = queue.is_refresh_due
      bytes = send_up_to(edit queue, rng.below(link_speed))
      expect queue.unsent_bytes() == unsent - bytes.size and (was_due or not queue.is_refresh_due)
      viewer.receive(bytes)
      stream.extend(bytes)
    }

    promised = queue.unsent_bytes()
    bytes = drain(edit queue)
    viewer.receive(bytes)
    stream.extend(bytes)
    expect bytes.size == promised and not viewer.is_mid_update()
    expect queue.source.pixels == expected.pixels and viewer.screen.pixels == expected.pixels
  }

  // The stream means the same to a reader that shares nothing with the package.
  var replayed = PlainScreen(width, height)
  for draw in parse(stream) {
    replayed.draw(draw)
    if draw is :put(_, pixels) and piece_size is some(size) { expect 13 + 4 * pixels.size <= size }
  }

  expect replayed == expected
}
