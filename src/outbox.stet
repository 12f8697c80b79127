// The one update that has begun sending. It's kept as its own bytes, out of reach of anything that
// happens to the backlog or the source later.

import ./screen { Pixel }
import ./update { Rows }
import ./wire { Header, header_size, pixel_size }

pub type Outbox { buffer: List<u8>, sent: Size = 0, end: Size = 0 } where sent <= end <= buffer.size

// `capacity` is the wire size of the largest update.
pub fn Outbox.new(capacity: Size) -> Outbox { Outbox { buffer: List.filled(capacity, u8(0)) } }

pub fn Outbox.unsent(self) -> [u8] { @buffer[@sent..@end] }
pub fn Outbox.is_empty(self) -> Bool { @sent == @end }

// Takes the next update. If it has pixels, they're the given rows of `pixels`.
pub fn Outbox.begin(edit self, header: Header, rows: Rows?, pixels: [Pixel]) {
  // No update is ever dropped for another.
  proved require @is_empty()

  claim not @is_empty()

  @buffer[..header_size].copy_from(header.encode())
  var end: Size = header_size
  if rows is some(block) {
    width = header.area.width()
    for row in 0..header.area.height() {
      wire.encode_pixels(block.row(pixels, row, width), edit @buffer[end..end + pixel_size * width])
      end += pixel_size * width
    }
  }

  @sent = 0
  @end = end
}

// Moves as many bytes as fit to the start of `out`, and returns their count.
pub fn Outbox.send(edit self, edit out: [u8]) -> Size {
  count = min(out.size, @end - @sent)
  out[..count].copy_from(@buffer[@sent..@sent + count])
  @sent += count
  count
}
