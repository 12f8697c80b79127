// A simulated link that carries a fixed number of bytes each second. It has no clock of its own, so
// a simulation runs as fast as it can be computed, and always gives the same result.

import ./agreement { is_connected }
import ./queue { Queue }
import ./viewer { Damaged, Viewer }

const packet_size = 16 * 1024
const micros_per_second = 1_000_000

pub type Link {
  // This can be changed between runs. At 0, the link is stalled.
  pub bytes_per_second: Size,

  // The part of a byte that the last run had time for, in millionths.
  leftover: Size = 0,
  packet: List<u8>,
} where packet.size == packet_size

pub fn Link.new(bytes_per_second: Size) -> Link {
  Link { bytes_per_second, packet: List.filled(packet_size, u8(0)) }
}

// Lets time pass, and carries what fits in it from the queue to the viewer. Returns how many bytes
// that was. Time that the link spends idle isn't saved up for later.
pub fn Link.run(edit self, elapsed: Duration, edit queue: Queue, edit viewer: Viewer) -> Size
    fails Damaged {
  require elapsed >= 0s

  spec was_connected = is_connected(old queue, old viewer)

  // A viewer never refuses its own queue's bytes, and matches the source whenever that drains.
  claim if was_connected { succeeds and is_connected(queue, viewer) }
  claim if was_connected and queue.is_drained() { viewer.screen.pixels == queue.source.pixels }
  claim identical(queue.source, (old queue).source)
  claim terminates
  claim never allocates

  millionths = i128(@bytes_per_second) * elapsed.micros() + @leftover
  allowed = Size(min(millionths / micros_per_second, queue.unsent_bytes()))
  var carried: Size = 0
  for start in 0..allowed by packet_size {
    count = queue.send(edit @packet[..min(packet_size, allowed - start)])
    proof queue.has_sent_no_damage()
    viewer.receive(@packet[..count])
    carried += count
  }

  proof if was_connected and queue.is_drained() {
    agreement.a_drained_queue_matches_its_viewer(queue, viewer)
  }

  @leftover = if queue.is_drained() { 0 } else { Size(millionths % micros_per_second) }
  carried
}
