import random
import ../sendqueue { Options, Point, Queue }
import ./helpers { counting, drain, draw_on, parse, rect, roomy, send_up_to, sent }
import ./plain { Draw, random_draw }
import ./plain_order { in_plain_order }

const options = Options { ..roomy, pointer_radius: 1 }
const pointer = Point { x: 10, y: 10 }
const near = Draw.fill(rect(10, 10, 2, 2), 1)
const far = Draw.fill(rect(0, 0, 2, 2), 2)

// Returns the positions in `draws` of the updates, in the order that they're sent.
fn order_for(draws: [Draw], at: Point? = pointer) -> List<Int?> {
  var queue = Queue(20, 20, options)
  for draw in draws { draw_on(edit queue, draw) }
  queue.move_pointer(at)
  sent(edit queue).map(draw => draws.find(draw))
}

test "updates near the pointer go first, and each group keeps its order" {
  expect order_for([far, near, :fill(rect(4, 4, 1, 1), 3), :fill(rect(9, 9, 1, 1), 4)])
    == [1, 3, 0, 2]
}

test "near means within the radius, across and down" {
  x = each(7..=13)
  y = each(7..=13)
  is_near = 9 <= x <= 11 and 9 <= y <= 11
  expect order_for([far, :fill(rect(x, y, 1, 1), 1)]) == if is_near { [1, 0] } else { [0, 1] }
}

test "a pointer just off the screen favors its edge, and one that's far off favors nothing" {
  draws = [far, :fill(rect(19, 19, 1, 1), 1)]
  expect order_for(draws, Point { x: 20, y: 20 }) == [1, 0]
  expect order_for(draws, Point { x: 21, y: 20 }) == [0, 1]
  expect order_for(draws, Point { x: Int.max_value(), y: Int.min_value() }) == [0, 1]
  expect order_for(draws, none) == [0, 1]
}

test "a near copy waits for what it reads, which goes ahead of the rest" {
  picture = Draw.put(rect(4, 4, 2, 2), counting(1, 4))
  expect order_for([far, picture, :copy_rect(rect(4, 4, 2, 2), pointer)]) == [1, 2, 0]
}

test "a near update waits for a copy that reads its area" {
  moved = Draw.copy_rect(rect(10, 10, 2, 2), Point { x: 4, y: 4 })
  expect order_for([far, moved, near]) == [1, 2, 0]
}

test "a near update that's free doesn't wait for one that's held up" {
  moved = Draw.copy_rect(rect(10, 10, 2, 2), Point { x: 4, y: 4 })
  expect order_for([far, moved, near, :fill(rect(9, 9, 1, 1), 4)]) == [3, 1, 2, 0]
}

test "a near update that's free doesn't wait for many that are held up" {
  held = each(15, 16, 17)
  moved = Draw.copy_rect(rect(0, 10, 20, 1), Point { x: 0, y: 19 })
  free = Draw.fill(rect(10, 11, 1, 1), 99)
  var queue = Queue(20, 20, Options { ..roomy, pointer_radius: 8 })
  queue.move_pointer(pointer)
  draw_on(edit queue, moved)
  for x in 0..held { queue.fill(rect(2 + x, 10, 1, 1), 1) }
  draw_on(edit queue, free)
  expect sent(edit queue)[0] == free
}

test "a near update doesn't interrupt one that has begun" {
  var queue = Queue(20, 20, options)
  queue.move_pointer(pointer)
  draw_on(edit queue, far)
  start = send_up_to(edit queue, 1)
  draw_on(edit queue, near)
  expect parse(start + drain(edit queue)) == [far, near]
}

test "by default, near means within 64 pixels" {
  (across, down) = each((1, 0), (-1, 0), (0, 1), (0, -1), (1, 1))
  distance = each(64, 65)
  dot = Draw.fill(rect(100 + across * distance, 100 + down * distance, 1, 1), 1)
  var queue = Queue(200, 200)
  queue.move_pointer(Point { x: 100, y: 100 })
  for draw in [far, dot] { draw_on(edit queue, draw) }
  expect sent(edit queue) == if distance == 64 { [dot, far] } else { [far, dot] }
}

test "an area is no longer favored once the pointer has left it" {
  var queue = Queue(20, 20, options)
  queue.move_pointer(pointer)
  for draw in [far, near] { draw_on(edit queue, draw) }
  queue.move_pointer(each(none, some(Point { x: 17, y: 3 }), some(Point { x: -50, y: 10 })))
  expect sent(edit queue) == [far, near]
}

test "the pointer's area is still favored after a refresh" {
  var queue = Queue(20, 20, options)
  queue.move_pointer(pointer)
  queue.refresh()
  _ = drain(edit queue)
  for draw in [far, near] { draw_on(edit queue, draw) }
  expect sent(edit queue) == [near, far]
}

test "when what a near update waits for is held up too, the whole chain goes ahead of the rest" {
  picture = Draw.put(rect(4, 4, 2, 2), counting(1, 4))
  first_hop = Draw.copy_rect(rect(4, 4, 2, 2), Point { x: 15, y: 4 })
  second_hop = Draw.copy_rect(rect(15, 4, 2, 2), pointer)
  expect order_for([far, picture, first_hop, second_hop]) == [1, 2, 3, 0]
}

test "a backlog is sent in the order that a plain version chooses" (seed: u32) {
  var rng = random.new(seed), queue = Queue(20, 20, Options { ..roomy, pointer_radius: 3 })
  for _ in 0..rng.below(30) { draw_on(edit queue, random_draw(edit rng, 20, 20)) }
  var unfavored = copy queue
  queue.move_pointer(pointer)
  expect sent(edit queue) == in_plain_order(sent(edit unfavored), near: rect(7, 7, 7, 7))
}
