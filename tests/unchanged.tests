// With no piece size, every byte is as it was before there were pieces. With no background, every
// byte is as it was before there were backgrounds.

import random
import ../sendqueue { Options, PieceSize, Point, Queue }
import ./helpers { drain, draw_on, send_up_to }
import ./plain { random_draw }

// Returns a hash of all that 300 random sessions send, and of what they say is left.
fn hash_of_sessions(side: Int, piece_size: PieceSize? = none) -> u32 {
  var rng = random.new(1), hash: u32 = 0
  for _ in 0..300 {
    options = Options {
      max_updates: rng.below(60),
      max_bytes: if rng.chance(0.3) { none } else { some(rng.below(3000)) },
      pointer_radius: u16(rng.below(3)),
      piece_size,
    }

    var queue = Queue(side, side, options), stream = List<u8>()
    scene = List.filled_by(rng.between(2, 30), _ => random_draw(edit rng, side, side))
    speed = rng.between(1, 100)
    for step in 0..200 {
      if rng.chance(0.05) {
        queue.move_pointer(Point { x: rng.below(20), y: rng.below(side) })
      }

      if rng.chance(0.005) { queue.refresh() }
      draw_on(edit queue, scene[step % scene.size])
      stream.extend(send_up_to(edit queue, rng.below(speed)))
      stream.put_le32(u32(queue.unsent_bytes()))
    }

    for byte in stream + drain(edit queue) { hash = hash *% 31 +% u32(byte) }
  }

  hash
}

// These came from the last version that had no pieces.
test hash_of_sessions {
  5  => 1143579173
  12 => 1674015330
}

// These came from the last version that had no background.
expect hash_of_sessions(5, 29) == 1020746142
expect hash_of_sessions(12, 80) == 1261836487
