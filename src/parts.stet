// Queues a copy that reads from a refresh's waiting tiles, with few pixels. It's cut into bands of
// rows, and each band into parts, wherever a tile that's waiting meets one that isn't.

import ./area { Area }
import ./backlog { Backlog }
import ./hold { Hold }
import ./refresh { Refresh }
import ./screen { Pixel }
import ./update { Origin, Update, origin }

// `moved` is the copy, and `block` draws the same from `buffer`. Returns false if the backlog would
// be too large, and then the caller has to refresh it.
pub fn add_in_parts(
  edit backlog: Backlog,
  moved: Update,
  block: Update,
  buffer: [Pixel],
  hold: Hold,
) -> Bool {
  proved require are_twins(moved, block, buffer, backlog.refresh)

  claim if result {
    backlog.is_within_limits() and every x: Int {
      every y: Int {
        if moved.area.has(x, y) {
          is_queued(x, y, moved, block, buffer, old backlog, backlog)
        } else {
          backlog.effect(x, y) == (old backlog).effect(x, y)
        }
      }
    }
  }

  (area, source) = (moved.area, moved.source() else panic("it's a copy"))
  rows = Lines { from: source.top, to: area.top, count: area.height() }
  columns = Lines { from: source.left, to: area.left, count: area.width() }
  var row: Size = 0
  while row < rows.count {
    invariant row <= rows.count and (row == 0 or backlog.is_within_limits())
    invariant every x: Int {
      every y: Int {
        if area.has(x, y) and rows.line_at(y) < row {
          is_queued(x, y, moved, block, buffer, old backlog, backlog)
        } else {
          backlog.effect(x, y) == (old backlog).effect(x, y)
        }
      }
    }

    decreases rows.count - row

    band_end = end_of_band(backlog.refresh, rows, row)
    var column: Size = 0
    while column < columns.count {
      invariant column <= columns.count and (column == 0 or backlog.is_within_limits())
      invariant every x: Int {
        every y: Int {
          if area.has(x, y)
              and (rows.line_at(y) < row
                or (rows.line_at(y) < band_end and columns.line_at(x) < column)) {
            is_queued(x, y, moved, block, buffer, old backlog, backlog)
          } else {
            backlog.effect(x, y) == (old backlog).effect(x, y)
          }
        }
      }

      decreases columns.count - column

      part_end = end_of_part(backlog.refresh, rows, row, columns, column)
      (top, bottom) = rows.edges(row, band_end)
      (left, right) = columns.edges(column, part_end)
      part = Area { left, top, right, bottom }
      if not add_part(edit backlog, moved.part(part), block.part(part), buffer, hold) {
        return false
      }

      column = part_end
    }

    row = band_end
  }

  true
}

// A part stays a copy if the viewer has what it reads. If not, it's left to the refresh if that has
// yet to send all of its place, and otherwise it goes as pixels.
fn add_part(
  edit backlog: Backlog,
  moved: Update,
  block: Update,
  buffer: [Pixel],
  hold: Hold,
) -> Bool {
  proved require are_twins(moved, block, buffer, backlog.refresh)

  claim if result {
    backlog.is_within_limits() and every x: Int {
      every y: Int {
        if moved.area.has(x, y) {
          is_queued(x, y, moved, block, buffer, old backlog, backlog)
        } else {
          backlog.effect(x, y) == (old backlog).effect(x, y)
        }
      }
    }
  }

  if not backlog.refresh.holds_up(moved) { return backlog.add(moved, buffer, hold) }
  if backlog.refresh.covers(moved.area) { return backlog.leave_to_refresh(moved.area) }
  backlog.add(block, buffer, hold)
}

// A copy's rows or its columns. They're counted from the side that it moves toward, so that no part
// overwrites what a later one has to read.
data Lines { from: u16, to: u16, count: Size } where max(from, to) + count <= 0xffff

// Returns where a line is read, and where it's drawn.
fn Lines.at(self, line: Size) -> (Size, Size) {
  require line < @count

  offset = if @from < @to { @count - 1 - line } else { line }
  (@from + offset, @to + offset)
}

// Returns the two edges of where the lines in `first..end` are drawn.
fn Lines.edges(self, first: Size, end: Size) -> (u16, u16) {
  require first < end <= @count

  (low, high) = if @from < @to { (@count - end, @count - first) } else { (first, end) }
  (u16(@to + low), u16(@to + high))
}

// Returns the first row after `first` that reads or draws on other waiting tiles than that does.
fn end_of_band(refresh: Refresh, rows: Lines, first: Size) -> Size {
  proved require first < rows.count and rows.end() <= refresh.screen.bottom

  claim first < result <= rows.count

  (from, to) = rows.at(first)
  for row in first + 1..rows.count {
    (next_from, next_to) = rows.at(row)
    if refresh.row_at(next_from) != refresh.row_at(from) { return row }
    if refresh.row_at(next_to) != refresh.row_at(to) { return row }
  }

  rows.count
}

// Does the same for the columns of one row.
fn end_of_part(refresh: Refresh, rows: Lines, row: Size, columns: Lines, first: Size) -> Size {
  proved require row < rows.count and rows.end() <= refresh.screen.bottom
  proved require first < columns.count and columns.end() <= refresh.screen.right

  claim first < result <= columns.count

  (from_y, to_y) = rows.at(row)
  (from, to) = columns.at(first)
  for column in first + 1..columns.count {
    (next_from, next_to) = columns.at(column)
    if refresh.is_waiting_at(next_from, from_y) != refresh.is_waiting_at(from, from_y) {
      return column
    }

    if refresh.is_waiting_at(next_to, to_y) != refresh.is_waiting_at(to, to_y) { return column }
  }

  columns.count
}

spec fn Lines.end(self) -> Int { max(@from, @to) + @count }

// Which line is drawn at a coordinate.
spec fn Lines.line_at(self, drawn: Int) -> Int {
  if @from < @to { @to + @count - 1 - drawn } else { drawn - @to }
}

// A copy and a block for the same area, which can be queued beside a refresh.
pub spec fn are_twins(moved: Update, block: Update, buffer: [Pixel], refresh: Refresh) -> Bool {
  moved.paint is :copy_from(_)
    and moved.is_on(refresh.screen)
    and block.paint is :block(_)
    and block.area == moved.area
    and block.rows_end() <= buffer.size
}

// One pixel of a copy has been queued as part of the block, or as a copy of a pixel that isn't
// waiting, or else it's waiting and nothing that's queued draws on it.
pub spec fn is_queued(
  x: Int,
  y: Int,
  moved: Update,
  block: Update,
  buffer: [Pixel],
  before: Backlog,
  after: Backlog,
) -> Bool {
  after.effect(x, y) == origin(block, x, y).resolved(buffer)
    or (origin(moved, x, y) is :before(from_x, from_y)
      and not before.refresh.has(from_x, from_y)
      and after.effect(x, y) == before.effect(from_x, from_y))
    or (before.refresh.has(x, y) and after.effect(x, y) == Origin.before(x, y))
}
