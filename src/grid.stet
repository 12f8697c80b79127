// How a large picture is cut into pieces. The screen is divided into tiles, and a piece is the part
// of a picture that's on one tile. So the number of pieces doesn't depend on the order that they're
// sent in, and the pieces of one frame line up with those of the next.

import ./area { Area }
import ./screen { Side }
import ./update { Update }
import ./wire { header_size, pixel_size }

// The most bytes that one update may take, with its header. The least is enough for one pixel.
pub type PieceSize = Int where it >= 17

pub type Grid {
  // No update is larger than this. It's never more than the whole screen would take.
  pub readonly max_size: Size,
  pub readonly tile_width: Side,
  pub readonly tile_height: Side,
} where header_size + pixel_size * tile_width * tile_height <= max_size

// If the screen fits in a piece, or there's no piece size, it's all one tile.
pub fn Grid.new(screen: Area, piece_size: PieceSize?) -> Grid {
  whole = wire.size_with_pixels(screen)
  size = piece_size else whole
  if size >= whole {
    return Grid { max_size: whole, tile_width: screen.width(), tile_height: screen.height() }
  }

  // Square tiles send the least that's far along with what's near the pointer.
  pixels = (size - header_size) / pixel_size
  tile_width = min(pixels / min(pixels.isqrt(), screen.height()), screen.width())
  Grid { max_size: size, tile_width, tile_height: min(pixels / tile_width, screen.height()) }
}

// Returns the columns and rows of the tiles that an area overlaps.
pub fn Grid.tiles_under(self, area: Area) -> Area {
  Area {
    left: u16(Int(area.left) / @tile_width),
    top: u16(Int(area.top) / @tile_height),
    right: u16((Int(area.right) - 1) / @tile_width + 1),
    bottom: u16((Int(area.bottom) - 1) / @tile_height + 1),
  }
}

// Returns the part of an area that's on one tile.
pub fn Grid.piece(self, area: Area, column: Size, row: Size) -> Area {
  proved require @tiles_under(area).has(column, row)

  Area {
    left: u16(max(column * @tile_width, area.left)),
    top: u16(max(row * @tile_height, area.top)),
    right: u16(min((column + 1) * @tile_width, area.right)),
    bottom: u16(min((row + 1) * @tile_height, area.bottom)),
  }
}

// Returns the bytes that an area's pieces take, with their headers.
pub fn Grid.size_in_pieces(self, area: Area) -> Size {
  header_size * @tiles_under(area).pixel_count() + pixel_size * area.pixel_count()
}

// Whether an update goes in pieces.
pub fn Grid.cuts(self, update: Update) -> Bool {
  update.paint is :block(rows) and (rows.is_remnant or update.wire_size() > @max_size)
}

// Returns the bytes that it takes to send an update.
pub fn Grid.size_of(self, update: Update) -> Size {
  if @cuts(update) { @size_in_pieces(update.area) } else { update.wire_size() }
}

// Returns the most bytes of pieces that can be within a radius of a point.
pub fn Grid.size_around(self, radius: u16) -> Size {
  columns = (2 * Int(radius)).ceil_div(@tile_width) + 1
  rows = (2 * Int(radius)).ceil_div(@tile_height) + 1
  (columns * @tile_width) * (rows * @tile_height) * pixel_size + columns * rows * header_size
}
