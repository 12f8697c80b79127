// How a large picture is cut into pieces. The screen is divided into tiles, and a piece is the part
// of a picture that's on one tile. So the number of pieces doesn't depend on the order that they're
// sent in, and the pieces of one frame line up with those of the next.

import ./area { Area, pixels_in }
import ./screen { Side }
import ./update { Update, present, wire_size_of }
import ./wire { header_size, pixel_size }

// The most bytes that one update may take, with its header. The least is enough for one pixel.
pub type PieceSize = Int where it >= 17

pub type Grid {
  // No update is larger than this. It's never more than the whole screen would take.
  pub readonly max_size: Size,
  pub readonly tile_width: Side,
  pub readonly tile_height: Side,
} where header_size + pixel_size * tile_width * tile_height <= max_size

// If the screen fits in a piece, or there's no piece size, it's all one tile.
pub fn Grid.new(screen: Area, piece_size: PieceSize?) -> Grid {
  claim result.max_size == min(wire.size_with_pixels(screen), piece_size else Int.max_value())
  claim if piece_size is none {
    result.tile_width == screen.width() and result.tile_height == screen.height()
  }

  whole = wire.size_with_pixels(screen)
  size = piece_size else whole
  if size >= whole {
    return Grid { max_size: whole, tile_width: screen.width(), tile_height: screen.height() }
  }

  // Square tiles send the least that's far along with what's near the pointer.
  pixels = (size - header_size) / pixel_size
  tile_width = min(pixels / min(pixels.isqrt(), screen.height()), screen.width())
  Grid { max_size: size, tile_width, tile_height: min(pixels / tile_width, screen.height()) }
}

// Returns the columns and rows of the tiles that an area overlaps.
pub fn Grid.tiles_under(self, area: Area) -> Area {
  Area {
    left: u16(Int(area.left) / @tile_width),
    top: u16(Int(area.top) / @tile_height),
    right: u16((Int(area.right) - 1) / @tile_width + 1),
    bottom: u16((Int(area.bottom) - 1) / @tile_height + 1),
  }
}

// Returns the part of an area that's on one tile.
pub fn Grid.piece(self, area: Area, column: Size, row: Size) -> Area {
  proved require @tiles_under(area).has(column, row)

  claim @is_piece(result, area)
  claim every x: Int {
    every y: Int {
      result.has(x, y) == (area.has(x, y) and x / @tile_width == column and y / @tile_height == row)
    }
  }

  Area {
    left: u16(max(column * @tile_width, area.left)),
    top: u16(max(row * @tile_height, area.top)),
    right: u16(min((column + 1) * @tile_width, area.right)),
    bottom: u16(min((row + 1) * @tile_height, area.bottom)),
  }
}

// Returns the bytes that an area's pieces take, with their headers.
pub fn Grid.size_in_pieces(self, area: Area) -> Size {
  claim wire.size_with_pixels(area) <= result <= 17 * area.pixel_count()

  header_size * @tiles_under(area).pixel_count() + pixel_size * area.pixel_count()
}

// Whether an update goes in pieces.
pub fn Grid.cuts(self, update: Update) -> Bool {
  update.paint is :block(rows) and (rows.is_remnant or update.wire_size() > @max_size)
}

// Returns the bytes that it takes to send an update.
pub fn Grid.size_of(self, update: Update) -> Size {
  claim update.wire_size() <= result <= 5 * update.wire_size()

  if @cuts(update) { @size_in_pieces(update.area) } else { update.wire_size() }
}

// Returns the most bytes of pieces that can be within a radius of a point.
pub fn Grid.size_around(self, radius: u16) -> Size {
  claim result <= 1 << 42

  columns = (2 * Int(radius)).ceil_div(@tile_width) + 1
  rows = (2 * Int(radius)).ceil_div(@tile_height) + 1
  (columns * @tile_width) * (rows * @tile_height) * pixel_size + columns * rows * header_size
}

pub spec fn Grid.size_of_all(self, updates: [Update]) -> Int {
  updates.sum(update => @size_of(update))
}

// Whether a part of an area is all that it has on one tile.
pub spec fn Grid.is_piece(self, part: Area, area: Area) -> Bool {
  is_one_step(part.left, part.right, area.left, area.right, @tile_width)
    and is_one_step(part.top, part.bottom, area.top, area.bottom, @tile_height)
}

spec fn is_one_step(start: Int, end: Int, low: Int, high: Int, step: Side) -> Bool {
  0 <= low <= start < end <= high
    and start / step == (end - 1) / step
    and (start == low or start % step == 0)
    and (end == high or end % step == 0)
}

pub spec fn Grid.is_in_one_row(self, area: Area) -> Bool {
  Int(area.top) / @tile_height == (Int(area.bottom) - 1) / @tile_height
}

// How many steps a range overlaps.
spec fn steps_in(low: Int, high: Int, step: Side) -> Int {
  if low < high { (high - 1) / step - low / step + 1 } else { 0 }
}

spec fn Grid.size_if_any(self, slice: Area?) -> Int {
  if slice is some(area) { @size_in_pieces(area) } else { 0 }
}

proof fn steps_add_up(start: Int, end: Int, low: Int, high: Int, step: Side) {
  require is_one_step(start, end, low, high, step)

  claim steps_in(low, high, step) == steps_in(low, start, step) + 1 + steps_in(end, high, step)
}

// Whichever piece goes first, it and the slices around it take the bytes that their area did.
proof fn Grid.pieces_add_up(self, piece: Area, area: Area) {
  require @is_piece(piece, area)

  spec slices = area.without(piece)

  claim @size_in_pieces(area)
    == wire.size_with_pixels(piece)
      + @size_if_any(slices[0])
      + @size_if_any(slices[1])
      + @size_if_any(slices[2])
      + @size_if_any(slices[3])

  steps_add_up(piece.left, piece.right, area.left, area.right, @tile_width)
  steps_add_up(piece.top, piece.bottom, area.top, area.bottom, @tile_height)
  columns = steps_in(area.left, area.right, @tile_width)
  above = steps_in(area.top, piece.top, @tile_height)
  below = steps_in(piece.bottom, area.bottom, @tile_height)
  prove @size_in_pieces(area) == 13 * columns * (above + 1 + below) + 4 * area.pixel_count()
  prove @size_if_any(slices[0]) == 13 * columns * above + 4 * pixels_in(slices[0])
  prove @size_if_any(slices[3]) == 13 * columns * below + 4 * pixels_in(slices[3])
  prove @size_if_any(slices[1])
    == 13 * steps_in(area.left, piece.left, @tile_width) + 4 * pixels_in(slices[1])
  prove @size_if_any(slices[2])
    == 13 * steps_in(piece.right, area.right, @tile_width) + 4 * pixels_in(slices[2])
  prove pixels_in(slices[0]) == area.width() * (piece.top - area.top)
  prove pixels_in(slices[3]) == area.width() * (area.bottom - piece.bottom)
  prove pixels_in(slices[1]) == (piece.left - area.left) * piece.height()
  prove pixels_in(slices[2]) == (area.right - piece.right) * piece.height()
}

// The same, for the remnants of a block.
pub proof fn Grid.a_block_adds_up(self, block: Update, piece: Area, slices: [Update?; 4]) {
  require @cuts(block) and @is_piece(piece, block.area)
  require every at in 0..4 {
    slices[at]?.area == block.area.without(piece)[at]
      and if slices[at] is some(slice) { @cuts(slice) }
  }

  claim @size_of(block) == wire.size_with_pixels(piece) + @size_of_all(present(slices))

  @pieces_add_up(piece, block.area)
  prove every at in 0..4 {
    @size_if_any(block.area.without(piece)[at]) == (slices[at].map(slice => @size_of(slice)) else 0)
  }

  @slices_add_up(slices)
}

proof fn Grid.slices_add_up(self, slices: [Update?]) {
  claim @size_of_all(present(slices))
    == slices.sum(slice => slice.map(some_slice => @size_of(some_slice)) else 0)

  if slices.size > 0 { @slices_add_up(slices[..slices.size - 1]) }
}

pub proof fn Grid.same_shapes_take_the_same(self, a: [Update], b: [Update]) {
  require a.size == b.size and every at in 0..a.size { @size_of(a[at]) == @size_of(b[at]) }

  claim @size_of_all(a) == @size_of_all(b)

  if a.size > 0 { @same_shapes_take_the_same(a[1..], b[1..]) }
}

pub proof fn Grid.a_piece_fits(self, piece: Area, area: Area) {
  require @is_piece(piece, area)

  claim piece.pixel_count() <= @tile_width * @tile_height
}

pub proof fn Grid.headers_are_bounded(self, updates: [Update]) {
  claim wire_size_of(updates) <= @size_of_all(updates) <= 5 * wire_size_of(updates)

  if updates.size > 0 { @headers_are_bounded(updates[1..]) }
}
