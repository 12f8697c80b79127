// Pins the bytes that a queue sends, so that they only change on purpose.

import random
import ../sendqueue { Options, PieceSize, Point, Queue }
import ./helpers { drain, draw_on, send_up_to }
import ./plain { random_draw }

// Returns a hash of all that 300 random sessions send, and of what they say is left.
fn hash_of_sessions(side: Int, piece_size: PieceSize?, has_copies: Bool) -> u32 {
  var rng = random.new(1), hash: u32 = 0
  for _ in 0..300 {
    options = Options {
      max_updates: rng.below(60),
      max_bytes: if rng.chance(0.3) { none } else { some(rng.below(3000)) },
      pointer_radius: u16(rng.below(3)),
      piece_size,
    }

    var queue = Queue(side, side, options), stream = List<u8>()
    scene = List.filled_by(rng.between(2, 30), _ => random_draw(edit rng, side, side))
    speed = rng.between(1, 100)
    for step in 0..200 {
      if rng.chance(0.05) {
        queue.move_pointer(Point { x: rng.below(20), y: rng.below(side) })
      }

      if rng.chance(0.005) { queue.refresh() }
      draw = scene[step % scene.size]
      if has_copies or draw is not :copy_rect(_, _) { draw_on(edit queue, draw) }
      stream.extend(send_up_to(edit queue, rng.below(speed)))
      stream.put_le32(u32(queue.unsent_bytes()))
    }

    for byte in stream + drain(edit queue) { hash = hash *% 31 +% u32(byte) }
  }

  hash
}

test hash_of_sessions {
  5, none, false  => 3850869500
  12, none, false => 1012416928
  5, 29, false    => 3720964290
  12, 80, false   => 3158758832
}

test hash_of_sessions {
  5, none, true  => 1754317513
  12, none, true => 564501216
  5, 29, true    => 2540439442
  12, 80, true   => 3374037841
}
