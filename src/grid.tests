fn tile_of(width: Int, height: Int, piece_size: PieceSize?) -> (Int, Int) {
  grid = Grid(Area { left: 0, top: 0, right: u16(width), bottom: u16(height) }, piece_size)
  (grid.tile_width, grid.tile_height)
}

test tile_of {
  1920, 1080, 16_384          => (64, 63)
  1920, 1080, 17              => (1, 1)
  1920, 1080, 20              => (1, 1)
  1920, 1080, 21              => (2, 1)
  1920, 2, 413                => (50, 2)
  2, 1080, 413                => (2, 50)
  1920, 1080, none            => (1920, 1080)
  1920, 1080, Int.max_value() => (1920, 1080)
}

test "an area's pieces fit, have each of its pixels once, and take the bytes that are counted" {
  piece_size = each(17, 21, 29, 40, 77, 200)
  grid = Grid(Area { left: 0, top: 0, right: 9, bottom: 7 }, piece_size)
  area = Area { left: each(0, 1, 3), top: each(0, 2), right: each(4, 9), bottom: each(3, 6, 7) }
  tiles = grid.tiles_under(area)
  var pixels = Set<(u16, u16)>(), bytes = 0
  for row in tiles.top..tiles.bottom {
    for column in tiles.left..tiles.right {
      piece = grid.piece(area, column, row)
      expect area.contains(piece) and 13 + 4 * piece.pixel_count() <= piece_size
      bytes += 13 + 4 * piece.pixel_count()
      for x in piece.left..piece.right {
        for y in piece.top..piece.bottom {
          expect not pixels.has((x, y))
          pixels.extend([(x, y)])
        }
      }
    }
  }

  expect pixels.size == area.pixel_count() and grid.size_in_pieces(area) == bytes
}
