// The tiles of a refresh that haven't begun sending. It keeps no pixels, since a tile is read from
// the source when it begins. Tiles are numbered row by row.

import ./area { Area }
import ./grid { Grid }
import ./wire

pub type Refresh {
  pub readonly screen: Area,
  pub readonly grid: Grid,
  columns: Size,
  pub readonly is_waiting: List<Bool>,

  // What the waiting tiles take on the wire.
  pub readonly bytes: Size = 0,
}

pub fn Refresh.new(screen: Area, grid: Grid) -> Refresh {
  tiles = grid.tiles_under(screen)
  is_waiting = List.filled(tiles.pixel_count(), false)
  Refresh { screen, grid, columns: tiles.width(), is_waiting }
}

pub fn Refresh.is_due(self) -> Bool { @bytes > 0 }

pub fn Refresh.area_of(self, tile: Size) -> Area {
  require tile < @is_waiting.size

  @grid.piece(@screen, tile % @columns, tile / @columns)
}

// Makes the whole screen wait.
pub fn Refresh.start(edit self) {
  for tile in 0..@is_waiting.size {
    if @is_waiting[tile] { continue }
    @is_waiting[tile] = true
    @bytes += wire.size_with_pixels(@area_of(tile))
  }
}

pub fn Refresh.remove(edit self, tile: Size) {
  proved require tile < @is_waiting.size and @is_waiting[tile]

  @is_waiting[tile] = false
  @bytes -= wire.size_with_pixels(@area_of(tile))
}

// Removes the tiles that are wholly inside an area.
pub fn Refresh.spare(edit self, area: Area) {
  proved require @screen.contains(area)

  if not @is_due() { return }
  tiles = @grid.tiles_under(area)
  for row in Int(tiles.top)..tiles.bottom {
    for tile in row * @columns + tiles.left..row * @columns + tiles.right {
      if @is_waiting[tile] and area.contains(@area_of(tile)) { @remove(tile) }
    }
  }
}

// Finds the first waiting tile that overlaps an area.
pub fn Refresh.find_in(self, area: Area) -> Size? {
  if not @is_due() { return none }
  tiles = @grid.tiles_under(try area.overlap_with(@screen))
  for row in Int(tiles.top)..tiles.bottom {
    first = row * @columns + tiles.left
    if @is_waiting[first..][..tiles.width()].find(true) is some(column) { return first + column }
  }

  none
}
