// The bytes that go from a queue to its viewer. Each update starts with a header:
//
//   1 byte   its kind: 1 for a fill, 2 for a block, 3 for a copy and 4 for a full refresh
//   8 bytes  the x, y, width and height of the area that it draws, 2 bytes each
//   4 bytes  a fill's color, or the x and y that a copy reads from. Otherwise it's 0
//
// A block or a refresh then has its pixels, row by row, 4 bytes each. Numbers are little-endian.

import ./area { Area, Corner }
import ./screen { Pixel }

pub const header_size = 13
pub const pixel_size = 4

pub type Kind = fill(Pixel) | block | copy_from(Corner) | refresh
pub data Header { area: Area, kind: Kind }

// Returns the length of a block or a refresh, with its header.
pub fn size_with_pixels(area: Area) -> Size { header_size + pixel_size * area.pixel_count() }

pub fn Header.encode(self) -> [u8; header_size] {
  // The viewer reads the header that was sent.
  claim Header.decode(result) == self
  claim header_in(result) == self
  claim if @kind is :block | :refresh { u32_in(result, 9) == 0 }

  var bytes = [u8(0); header_size]
  bytes.store_le16(1, @area.left)
  bytes.store_le16(3, @area.top)
  bytes.store_le16(5, u16(@area.width()))
  bytes.store_le16(7, u16(@area.height()))
  match @kind {
    :fill(color) => {
      bytes[0] = 1
      bytes.store_le32(9, color)
    }
    :block => bytes[0] = 2
    :copy_from(corner) => {
      bytes[0] = 3
      bytes.store_le16(9, corner.x)
      bytes.store_le16(11, corner.y)
    }
    :refresh => bytes[0] = 4
  }

  bytes
}

// Returns none for an unknown kind, or an area that no screen could have.
pub fn Header.decode(bytes: [u8; header_size]) -> Header? {
  claim result == header_in(bytes)

  left = Int(bytes.load_le16(1))
  top = Int(bytes.load_le16(3))
  area = try Area.between(left, top, left + bytes.load_le16(5), top + bytes.load_le16(7))
  kind: Kind = match bytes[0] {
    1 => :fill(bytes.load_le32(9))
    2 => :block
    3 => :copy_from(Corner { x: bytes.load_le16(9), y: bytes.load_le16(11) })
    4 => :refresh
    else => return none
  }

  Header { area, kind }
}

pub simd fn encode_pixels(pixels: [Pixel], edit bytes: [u8]) {
  require bytes.size == pixel_size * pixels.size

  claim every i in 0..pixels.size { pixel_in(bytes, i) == pixels[i] }

  for i, pixel in pixels { bytes.store_le32(pixel_size * i, pixel) }
}

pub simd fn decode_pixels(bytes: [u8], edit pixels: [Pixel]) {
  require bytes.size == pixel_size * pixels.size

  claim every i in 0..pixels.size { pixels[i] == pixel_in(bytes, i) }

  for i in 0..pixels.size { pixels[i] = bytes.load_le32(pixel_size * i) }
}

// The rest of this file is the format as the comment at the top gives it, for claims to use.

pub spec fn header_in(bytes: [u8]) -> Header? {
  if bytes.size != 13 { return none }
  left = u16_in(bytes, 1)
  top = u16_in(bytes, 3)
  area = try Area.between(left, top, left + u16_in(bytes, 5), top + u16_in(bytes, 7))
  match bytes[0] {
    1 => Header { area, kind: :fill(u32_in(bytes, 9)) }
    2 => Header { area, kind: :block }
    3 => Header { area, kind: :copy_from(Corner { x: u16_in(bytes, 9), y: u16_in(bytes, 11) }) }
    4 => Header { area, kind: :refresh }
    else => none
  }
}

// The number of bytes that follow a header.
pub spec fn Header.body_size(self) -> Int {
  if @kind is :block | :refresh { 4 * @area.pixel_count() } else { 0 }
}

pub spec fn pixel_in(body: [u8], index: Int) -> Pixel { u32_in(body, 4 * index) }

spec fn u32_in(bytes: [u8], at: Int) -> u32 {
  u32(u16_in(bytes, at) + 0x10000 * u16_in(bytes, at + 2))
}

spec fn u16_in(bytes: [u8], at: Int) -> u16 {
  u16(byte_in(bytes, at) + 0x100 * byte_in(bytes, at + 1))
}

spec fn byte_in(bytes: [u8], at: Int) -> Int { bytes.get(at) else 0 }
