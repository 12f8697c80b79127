// The rule that the viewer matches the source, from the queue's half and the viewer's. This file is
// only for proofs, and none of it is built.

import ./queue { Queue }
import ./viewer { Viewer }

// The viewer is of the queue's size, and has received just the bytes that the queue has sent.
pub spec fn is_connected(queue: Queue, viewer: Viewer) -> Bool {
  viewer.screen.width == queue.source.width
    and viewer.screen.height == queue.source.height
    and viewer.received == queue.sent()
}

// Once the queue drains, the viewer's screen matches the source pixel for pixel.
pub proof fn a_drained_queue_matches_its_viewer(queue: Queue, viewer: Viewer) {
  require is_connected(queue, viewer) and queue.is_drained()

  claim viewer.screen.pixels == queue.source.pixels and not viewer.is_mid_update()

  // The source shows what the bytes say, and by a Viewer's own claim, so does the viewer.
  queue.has_sent_its_picture()
  width = queue.source.width
  prove every index in 0..queue.source.pixels.size {
    viewer.screen.pixels[index] == queue.source.pixels[index]
  } by {
    prove viewer.screen.at(index % width, index / width)
      == queue.source.at(index % width, index / width)
  }
}
