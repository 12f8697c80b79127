// A refused draw and a damaged stream each say what was wrong.

import ../sendqueue { Point, Queue, Viewer }
import ./helpers { draw_on, rect }
import ./plain { Draw }

fn refusal_of(draw: Draw) -> Text? {
  var queue = Queue(8, 8)
  draw_on(edit queue, draw) catch refused { return "{refused}" }
  none
}

test "a refused draw says why" {
  expect refusal_of(:fill(rect(7, 0, 2, 3), 1)) == "2 by 3 at (7, 0) is off the screen"
  expect refusal_of(:copy_rect(rect(0, 0, 2, 3), Point { x: 0, y: 6 }))
    == "2 by 3 at (0, 6) is off the screen"
  expect refusal_of(:put(rect(0, 0, 2, 2), [1, 2, 3]))
    == "the pixels don't match the block's size and stride"
}

fn damage_in(kind_and_area: [u8]) -> Text? {
  var viewer = Viewer(8, 8)
  viewer.receive(kind_and_area + [0; 4]) catch damaged { return "{damaged}" }
  none
}

test damage_in {
  [9, 0, 0, 0, 0, 1, 0, 1, 0] => "an update has an unknown kind or an impossible area"
  [1, 8, 0, 0, 0, 1, 0, 1, 0] => "an update reaches outside the viewer's screen"
  [4, 0, 0, 0, 0, 7, 0, 8, 0] => "a full refresh is for a screen of another size"
}
