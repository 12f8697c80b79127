// The one update that has begun sending. It's kept as its own bytes, out of reach of anything that
// happens to the backlog or the source later.

import ./screen { Pixel, pixel_at }
import ./update { Rows }
import ./wire { Header, header_in, header_size, pixel_in, pixel_size }

pub type Outbox {
  buffer: List<u8>,
  sent: Size = 0,
  end: Size = 0,

  // Every byte that has been handed out, of this update and earlier ones. This is only for proofs.
  pub readonly given: ProofOnly<List<u8>> = proof_only([]),
} where sent <= end <= buffer.size and header_size <= buffer.size

// `capacity` is the wire size of the largest update.
pub fn Outbox.new(capacity: Size) -> Outbox {
  require capacity >= header_size

  Outbox { buffer: List.filled(capacity, u8(0)) }
}

pub spec fn Outbox.capacity(self) -> Int { @buffer.size }
pub fn Outbox.unsent(self) -> [u8] { @buffer[@sent..@end] }
pub fn Outbox.is_empty(self) -> Bool { @sent == @end }

// Takes the next update. If it has pixels, they're the given rows of `pixels`.
pub fn Outbox.begin(edit self, header: Header, rows: Rows?, pixels: [Pixel]) {
  // No update is ever dropped for another.
  proved require @is_empty()
  proved require header_size + header.body_size() <= @capacity()
  proved require (rows is not none) == (header.kind is :block | :refresh)
  proved require if rows is some(block) { block.end(header.area) <= pixels.size }

  claim not @is_empty() and @capacity() == (old self).capacity() and @given == old @given

  // The bytes are this update's.
  claim @unsent().size == header_size + header.body_size()
  claim header_in(@unsent()[..header_size]) == header
  claim if rows is some(block) {
    every x: Int {
      every y: Int {
        if header.area.has(x, y) {
          pixel_in(@unsent()[header_size..], header.area.index_of(x, y))
            == pixel_at(pixels, block.index_of(header.area, x, y))
        }
      }
    }
  }

  @buffer[..header_size].copy_from(header.encode())
  var end: Size = header_size
  if rows is some(block) {
    width = header.area.width()
    for row in 0..header.area.height() {
      invariant end == header_size + pixel_size * row * width and end <= @buffer.size
      invariant every x: Int {
        every y: Int {
          if header.area.has(x, y) and y < header.area.top + row {
            pixel_in(@buffer[header_size..], header.area.index_of(x, y))
              == pixel_at(pixels, block.index_of(header.area, x, y))
          }
        }
      }

      proof mul_monotonic(row + 1, header.area.height(), width)

      // This row ends inside the buffer, since the last one does.
      prove end + pixel_size * width <= @buffer.size
      wire.encode_pixels(block.row(pixels, row, width), edit @buffer[end..end + pixel_size * width])
      end += pixel_size * width
    }
  }

  @sent = 0
  @end = end
}

// Moves as many bytes as fit to the start of `out`, and returns their count.
pub fn Outbox.send(edit self, edit out: [u8]) -> Size {
  claim @given == old @given + out[..result]
  claim @given + @unsent() == old @given + (old self).unsent()

  count = min(out.size, @end - @sent)
  out[..count].copy_from(@buffer[@sent..@sent + count])
  @sent += count
  @given = proof_only(@given + out[..count])
  count
}
