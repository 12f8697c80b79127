// What a stream of bytes means, read one byte at a time. The queue's claims and the viewer's meet
// here. This file is only for proofs, and none of it is built.

import ./area { Area }
import ./screen { Pixel, Screen }
import ./wire { Header, header_in, header_size, pixel_in }

// One update as it's sent. A block or a refresh has its pixels in `body`.
pub spec data Message { header: Header, body: List<u8> }

// What has been read so far. `pending` is the start of the next header, or once that has been
// accepted, the start of its body.
pub spec data Reading { whole: List<Message> = [], header: Header? = none, pending: List<u8> = [] }

// Reads a stream that's meant for a screen with the given area.
pub spec fn read(screen: Area, bytes: [u8]) -> Reading {
  last = bytes.last() else return Reading {}
  before = read(screen, bytes[..bytes.size - 1])
  if before.is_damaged() { before } else { before.fed(screen, [last]) }
}

// Takes some bytes, which mustn't be more than are `wanted`.
pub spec fn Reading.fed(self, screen: Area, bytes: [u8]) -> Reading {
  pending = @pending + bytes
  if bytes.size < @wanted() { return Reading { ..self, pending } }
  if @header is some(header) {
    return Reading { whole: @whole + [Message { header, body: pending }] }
  }

  header = header_in(pending) else return Reading { ..self, pending }
  if not fits(header, screen) { return Reading { ..self, pending } }
  if header.body_size() > 0 { return Reading { whole: @whole, header } }
  Reading { whole: @whole + [Message { header, body: [] }] }
}

// How many more bytes would finish the header or the body.
pub spec fn Reading.wanted(self) -> Int {
  (if @header is some(header) { header.body_size() } else { header_size }) - @pending.size
}

// A header that's refused stays pending for good.
pub spec fn Reading.is_damaged(self) -> Bool { @header is none and @pending.size >= header_size }

pub spec fn Reading.is_between_updates(self) -> Bool { @header is none and @pending.size == 0 }

// Whether an update stays on the screen, and if it's a refresh, covers all of it.
pub spec fn fits(header: Header, screen: Area) -> Bool {
  screen.contains(header.area) and match header.kind {
    :copy_from(from) => header.area.moved_to(from) is some(source) and screen.contains(source)
    :refresh => header.area == screen
    :fill(_) | :block => true
  }
}

// A pixel's color after some updates have been drawn on a screen that started as all 0.
pub spec fn color_after(messages: [Message], x: Int, y: Int) -> Pixel {
  last = messages.last() else return 0
  earlier = messages[..messages.size - 1]
  area = last.header.area
  if not area.has(x, y) { return color_after(earlier, x, y) }
  match last.header.kind {
    :fill(color) => color
    :block | :refresh => pixel_in(last.body, area.index_of(x, y))
    :copy_from(from) => color_after(earlier, x - area.left + from.x, y - area.top + from.y)
  }
}

// The same, with the pixels that have arrived of an update that's incomplete.
pub spec fn Reading.color(self, x: Int, y: Int) -> Pixel {
  if @header is some(header)
      and header.area.has(x, y)
      and 4 * header.area.index_of(x, y) + 4 <= @pending.size {
    pixel_in(@pending, header.area.index_of(x, y))
  } else {
    color_after(@whole, x, y)
  }
}

pub spec fn Reading.is_shown_on(self, screen: Screen) -> Bool {
  every x: Int {
    every y: Int {
      if screen.area().has(x, y) { screen.at(x, y) == @color(x, y) }
    }
  }
}

// Bytes that stay inside one header or body can be read all at once.
pub proof fn reading_in_one_go(screen: Area, earlier: [u8], bytes: [u8]) {
  require 0 < bytes.size <= read(screen, earlier).wanted()

  claim read(screen, earlier + bytes) == read(screen, earlier).fed(screen, bytes)

  if bytes.size > 1 { reading_in_one_go(screen, earlier, bytes[..bytes.size - 1]) }
}

pub proof fn damage_is_final(screen: Area, earlier: [u8], bytes: [u8]) {
  require read(screen, earlier).is_damaged()

  claim read(screen, earlier + bytes) == read(screen, earlier)

  if bytes.size > 0 { damage_is_final(screen, earlier, bytes[..bytes.size - 1]) }
}

// More of a body changes just the pixels whose last bytes it has.
pub proof fn pixels_arrive(
  screen: Area,
  reading: Reading,
  header: Header,
  bytes: [u8],
  x: Int,
  y: Int,
) {
  require reading.header == header and header.kind is :block | :refresh
  require bytes.size <= reading.wanted()

  spec index = header.area.index_of(x, y)
  spec body = reading.pending + bytes

  claim reading.fed(screen, bytes).color(x, y)
    == if header.area.has(x, y) and reading.pending.size < 4 * index + 4 <= body.size {
      pixel_in(body, index)
    } else {
      reading.color(x, y)
    }
}

pub proof fn reading_a_whole_update(screen: Area, earlier: [u8], header: Header, bytes: [u8]) {
  require read(screen, earlier).is_between_updates() and fits(header, screen)
  require bytes.size == header_size + header.body_size()
    and header_in(bytes[..header_size]) == header

  spec message = Message { header, body: bytes[header_size..] }

  claim read(screen, earlier + bytes) == Reading { whole: read(screen, earlier).whole + [message] }

  reading_in_one_go(screen, earlier, bytes[..header_size])
  if header.body_size() > 0 {
    reading_in_one_go(screen, earlier + bytes[..header_size], bytes[header_size..])
    prove earlier + bytes[..header_size] + bytes[header_size..] == earlier + bytes
  }
}
