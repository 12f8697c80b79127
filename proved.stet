// The package's main rule, proved on a program that uses it. This file is only here for its proofs.

import ./sendqueue { Options, Pixel, Point, Queue, Rect, Refused, Side, Viewer }
import ./src/agreement { is_connected }

// Each call that can change a queue. `carry` takes as many bytes as fit in a buffer to the viewer.
pub type Step =
  | fill(Rect, Pixel)
  | put(Rect, List<Pixel>, Size?)
  | copy_rect(Rect, Point)
  | move_pointer(Point?)
  | set_background(Rect?)
  | refresh
  | carry(List<u8>)

// Whatever is drawn, and however the bytes are cut, the viewer accepts them all, and its screen
// matches the source once the queue drains.
pub fn every_session_ends_in_the_same_picture(
  width: Side,
  height: Side,
  options: Options,
  steps: [Step],
) -> Bool {
  claim succeeds and result

  var queue = Queue(width, height, options), viewer = Viewer(width, height)
  for step in steps {
    take_step(edit queue, edit viewer, step) catch Refused(_) {}
  }

  proof if queue.is_drained() { agreement.a_drained_queue_matches_its_viewer(queue, viewer) }
  not queue.is_drained() or viewer.screen.pixels == queue.source.pixels
}

fn take_step(edit queue: Queue, edit viewer: Viewer, step: Step) {
  proved require is_connected(queue, viewer)

  claim is_connected(queue, viewer) and not fails sendqueue.Damaged

  match step {
    :fill(rect, color) => queue.fill(rect, color)
    :put(rect, pixels, stride) => queue.put(rect, pixels, stride)
    :copy_rect(from, to) => queue.copy_rect(from, to)
    :move_pointer(point) => queue.move_pointer(point)
    :set_background(rect) => queue.set_background(rect)
    :refresh => queue.refresh()
    :carry(space) => {
      var buffer = copy space
      count = queue.send(edit buffer)
      proof queue.has_sent_no_damage()
      viewer.receive(buffer[..count])
    }
  }
}
