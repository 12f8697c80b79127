// The tiles of a refresh that haven't begun sending. It keeps no pixels, since a tile is read from
// the source when it begins. Tiles are numbered row by row.

import ./area { Area }
import ./grid { Grid }
import ./screen { Side }
import ./update { Update }
import ./wire

pub type Refresh {
  pub readonly screen: Area,
  pub readonly grid: Grid,
  columns: Side,
  pub readonly is_waiting: List<Bool>,

  // What the waiting tiles take on the wire.
  pub readonly bytes: Size = 0,
}
  claim @screen.left == 0 and @screen.top == 0 and @columns == @grid.tiles_under(@screen).right
  claim @is_waiting.size == @columns * @grid.tiles_under(@screen).bottom
  claim @bytes == size_of_tiles(@grid, @screen, @is_waiting)

pub fn Refresh.new(screen: Area, grid: Grid) -> Refresh {
  proved require screen.left == 0 and screen.top == 0

  claim result.screen == screen and result.grid == grid and not result.is_due()
  claim result.is_waiting.size == grid.tiles_under(screen).pixel_count()

  tiles = grid.tiles_under(screen)
  is_waiting = List.filled(tiles.pixel_count(), false)
  Refresh { screen, grid, columns: tiles.width(), is_waiting }
}

pub fn Refresh.is_due(self) -> Bool {
  claim result == @is_waiting.has(true)

  proof tiles_add_up(@grid, @screen, @is_waiting)
  @bytes > 0
}

pub fn Refresh.area_of(self, tile: Size) -> Area {
  require tile < @is_waiting.size

  claim @screen.contains(result) and wire.size_with_pixels(result) <= @grid.max_size
  claim wire.size_with_pixels(result) == size_of_tile(@grid, @screen, tile)
  claim every x: Int {
    every y: Int {
      result.has(x, y) == (@screen.has(x, y) and @tile_at(x, y) == tile)
    }
  } by {
    if @screen.has(x, y) {
      index_splits(y / @grid.tile_height, x / @grid.tile_width, @columns)
    }
  }

  proof @grid.a_piece_fits(@grid.piece(@screen, tile % @columns, tile / @columns), @screen)
  @grid.piece(@screen, tile % @columns, tile / @columns)
}

// Makes the whole screen wait.
pub fn Refresh.start(edit self) {
  claim @is_due() and @is_waiting.size == old @is_waiting.size
  claim every x: Int {
    every y: Int { @has(x, y) == @screen.has(x, y) }
  }

  for tile in 0..@is_waiting.size {
    invariant every done in 0..tile { @is_waiting[done] }

    if not @is_waiting[tile] { @set(tile, true) }
  }
}

pub fn Refresh.remove(edit self, tile: Size) {
  proved require tile < @is_waiting.size and @is_waiting[tile]

  claim @is_waiting == (old @is_waiting).with_item_at(tile, false)
  claim @bytes == old @bytes - wire.size_with_pixels(@area_of(tile))

  @set(tile, false)
}

fn Refresh.set(edit self, tile: Size, is_waiting: Bool) {
  proved require tile < @is_waiting.size and @is_waiting[tile] != is_waiting

  spec before = old @is_waiting

  claim @is_waiting == before.with_item_at(tile, is_waiting)
  claim is_waiting or @bytes == old @bytes - wire.size_with_pixels(@area_of(tile))

  size = wire.size_with_pixels(@area_of(tile))
  @is_waiting[tile] = is_waiting
  proof {
    one_tile_changes(@grid, @screen, before, tile, is_waiting)
    tiles_add_up(@grid, @screen, @is_waiting)
    whole_tiles_are_bounded(@grid, @screen)
  }

  @bytes += if is_waiting { size } else { -size }
}

// Drops the waiting tiles that a draw wholly covers.
pub fn Refresh.drop_tiles_inside(edit self, area: Area) {
  proved require @screen.contains(area)

  claim @is_waiting.size == old @is_waiting.size and @bytes <= old @bytes
  claim every x: Int {
    every y: Int {
      @has(x, y) == (old self).has(x, y) or (area.has(x, y) and not @has(x, y))
    }
  }

  if not @is_due() { return }
  tiles = @grid.tiles_under(area)
  for row in Int(tiles.top)..tiles.bottom {
    for tile in row * @columns + tiles.left..row * @columns + tiles.right {
      if @is_waiting[tile] and area.contains(@area_of(tile)) { @remove(tile) }
    }
  }
}

// Finds the first waiting tile that overlaps an area.
pub fn Refresh.find_in(self, area: Area) -> Size? {
  claim if result is some(tile) {
    tile < @is_waiting.size and @is_waiting[tile] and @area_of(tile).overlaps(area)
  } else {
    @avoids(area)
  }

  if not @is_due() { return none }
  tiles = @grid.tiles_under(try area.overlap_with(@screen))
  for row in Int(tiles.top)..tiles.bottom {
    invariant every x: Int {
      every y: Int {
        if area.has(x, y) and y / @grid.tile_height < row { not @has(x, y) }
      }
    }

    first = row * @columns + tiles.left
    if @is_waiting[first..][..tiles.width()].find(true) is some(column) { return first + column }
  }

  none
}

// Whether the screen goes in pieces, and an area's pixels would take no more than one.
pub fn Refresh.is_within_piece_size(self, area: Area) -> Bool {
  @is_waiting.size > 1 and wire.size_with_pixels(area) <= @grid.max_size
}

// Whether an update is a copy that reads from a waiting tile.
pub fn Refresh.holds_up(self, update: Update) -> Bool {
  claim result or @allows(update)

  update.source() is some(source) and @find_in(source) is not none
}

// Whether all of the tiles under an area are waiting.
pub fn Refresh.covers(self, area: Area) -> Bool {
  proved require @screen.contains(area)

  claim if result {
    every x: Int {
      every y: Int {
        if area.has(x, y) { @has(x, y) }
      }
    }
  }

  tiles = @grid.tiles_under(area)
  for row in Int(tiles.top)..tiles.bottom {
    invariant every x: Int {
      every y: Int {
        if area.has(x, y) and y / @grid.tile_height < row { @has(x, y) }
      }
    }

    if @is_waiting[row * @columns + tiles.left..][..tiles.width()].has(false) { return false }
  }

  true
}

// Says which of the tiles under a row of pixels are waiting.
pub fn Refresh.row_at(self, y: Size) -> [Bool] {
  require y < @screen.bottom

  @is_waiting[y / @grid.tile_height * @columns..][..@columns]
}

pub fn Refresh.is_waiting_at(self, x: Size, y: Size) -> Bool {
  require x < @screen.right, y < @screen.bottom

  @row_at(y)[x / @grid.tile_width]
}

// Whether a pixel is on a tile that's waiting.
pub spec fn Refresh.has(self, x: Int, y: Int) -> Bool {
  @screen.has(x, y) and @is_waiting.get(@tile_at(x, y)) == true
}

pub spec fn Refresh.avoids(self, area: Area) -> Bool {
  every x: Int {
    every y: Int { not (area.has(x, y) and @has(x, y)) }
  }
}

// Whether an update reads no pixel that's waiting.
pub spec fn Refresh.allows(self, update: Update) -> Bool {
  if update.source() is some(source) { @avoids(source) } else { true }
}

pub spec fn Refresh.tile_at(self, x: Int, y: Int) -> Int {
  y / @grid.tile_height * @columns + x / @grid.tile_width
}

pub proof fn Refresh.is_bounded(self) {
  claim @bytes <= 1 << 40

  tiles_add_up(@grid, @screen, @is_waiting)
  whole_tiles_are_bounded(@grid, @screen)
}

pub proof fn Refresh.one_tile_is_all_or_nothing(self) {
  require @grid.tile_width == @screen.width() and @grid.tile_height == @screen.height()

  claim @is_waiting.size == 1
  claim every x: Int {
    every y: Int { @has(x, y) == (@is_due() and @screen.has(x, y)) }
  }
}

spec fn size_of_tile(grid: Grid, screen: Area, tile: Int) -> Int {
  claim 0 < result <= 13 + 4 * grid.tile_width * grid.tile_height

  tiles = grid.tiles_under(screen)
  (column, row) = (tile % tiles.right, tile / tiles.right)
  if not tiles.has(column, row) { return 1 }
  proof grid.a_piece_fits(grid.piece(screen, Size(column), Size(row)), screen)
  wire.size_with_pixels(grid.piece(screen, Size(column), Size(row)))
}

spec fn size_of_tiles(grid: Grid, screen: Area, is_waiting: [Bool]) -> Int {
  last = is_waiting.last() else return 0
  tile = is_waiting.size - 1
  size_of_tiles(grid, screen, is_waiting[..tile])
    + if last { size_of_tile(grid, screen, tile) } else { 0 }
}

proof fn tiles_add_up(grid: Grid, screen: Area, is_waiting: [Bool]) {
  spec total = size_of_tiles(grid, screen, is_waiting)

  claim (total > 0) == is_waiting.has(true)
  claim 0 <= total <= is_waiting.size * (13 + 4 * grid.tile_width * grid.tile_height)

  if is_waiting.size > 0 {
    tiles_add_up(grid, screen, is_waiting[..is_waiting.size - 1])
  }
}

proof fn one_tile_changes(grid: Grid, screen: Area, before: [Bool], tile: Int, now: Bool) {
  require 0 <= tile < before.size and before[tile] != now

  spec size = size_of_tile(grid, screen, tile)

  claim size_of_tiles(grid, screen, before.with_item_at(tile, now))
    == size_of_tiles(grid, screen, before) + if now { size } else { -size }

  last = before.size - 1
  if tile < last { one_tile_changes(grid, screen, before[..last], tile, now) }
}

// Whole tiles reach less than twice as far as the largest screen.
proof fn whole_tiles_are_bounded(grid: Grid, screen: Area) {
  spec tiles = grid.tiles_under(screen)

  claim Int(tiles.right) * tiles.bottom * (13 + 4 * grid.tile_width * grid.tile_height) <= 1 << 40

  across = Int(tiles.right) * grid.tile_width
  down = Int(tiles.bottom) * grid.tile_height
  prove across <= 1 << 17 and down <= 1 << 17
}
