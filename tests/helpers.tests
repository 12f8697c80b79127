// Ways to drive a queue, and to read what it sent without the package's own viewer.

import ../sendqueue { Options, Point, Queue, Rect }
import ./plain { Draw }

pub fn rect(x: Int, y: Int, width: Int, height: Int) -> Rect { Rect { x, y, width, height } }

// Returns `count` pixels that go up from `first`.
pub fn counting(first: Int, count: Int) -> List<u32> { List.filled_by(count, i => u32(first + i)) }

// Limits that a test on a small screen won't reach.
pub const roomy = Options { max_updates: 1000, max_bytes: 20_000 }

pub fn draw_on(edit queue: Queue, draw: Draw) {
  match draw {
    :fill(area, color) => queue.fill(area, color)
    :put(area, pixels) => queue.put(area, pixels)
    :copy_rect(from, to) => queue.copy_rect(from, to)
  }
}

pub fn send_up_to(edit queue: Queue, limit: Size) -> List<u8> {
  var bytes = List.filled(limit, u8(0))
  count = queue.send(edit bytes)
  bytes.truncate(count)
  bytes
}

// Sends the next update of a queue that's between updates, if it has one.
pub fn send_one(edit queue: Queue) -> List<u8> {
  header = send_up_to(edit queue, 13)
  if header.first() is not some(2 | 4) { return header }
  header + send_up_to(edit queue, 4 * Int(header.load_le16(5)) * header.load_le16(7))
}

pub fn drain(edit queue: Queue) -> List<u8> {
  bytes = send_up_to(edit queue, queue.unsent_bytes() + 1)
  expect queue.is_drained()
  bytes
}

// Reads a stream of whole updates. A refresh comes out as a block that covers the screen.
pub fn parse(stream: [u8]) -> List<Draw> {
  var draws = List<Draw>(), at = 0
  while at < stream.size {
    kind = stream[at]
    field = List.filled_by(6, i => Int(stream.load_le16(at + 1 + 2 * i)))
    area = rect(field[0], field[1], field[2], field[3])
    count = if kind is 2 | 4 { area.width * area.height } else { 0 }
    draws.push(match kind {
      1 => :fill(area, stream.load_le32(at + 9))
      2 | 4 => :put(area, stream[at + 13..][..4 * count].load_le32s(pixel => pixel))
      3 => :copy_rect(Rect { ..area, x: field[4], y: field[5] }, Point { x: area.x, y: area.y })
      else => panic("the stream has an update of an unknown kind")
    })

    at += 13 + 4 * count
  }

  draws
}

// Drains a queue that's between updates, and returns what it sent.
pub fn sent(edit queue: Queue) -> List<Draw> { parse(drain(edit queue)) }
