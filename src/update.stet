// An update that's waiting to be sent.

import ./area { Area, Corner, pixels_in }
import ./screen { Pixel, Screen, pixel_at }
import ./wire { Header }

// Rows of pixels in a buffer. Each starts `stride` pixels after the one above it.
pub data Rows {
  start: Size,
  stride: u16,

  // Whether they're a slice that a piece left behind. That goes on in pieces even if it would fit,
  // so that the count of unsent bytes stays exact. As a field of Update, this would make it larger.
  is_remnant: Bool = false,
}

pub type Paint = fill(Pixel) | block(Rows) | copy_from(Corner)

// Draws are numbered from 1, starting over whenever nothing is waiting. An update's slices keep its
// number. A wider one would make an update a third larger, and drawing a tenth slower.
pub type Serial = u32

pub data Update { area: Area, paint: Paint, serial: Serial = 0 }
  where if paint is :copy_from(from) { area.moved_to(from) is not none }

// Returns an update that stands for an area, where its color doesn't matter.
pub fn Update.fill_of(area: Area) -> Update { Update { area, paint: :fill(0) } }

// Returns where an area's pixels are among a screen's.
pub fn Rows.of(screen: Screen, area: Area) -> Rows {
  Rows { start: area.top * screen.width + area.left, stride: u16(screen.width) }
}

// Returns one row of a block that's `width` pixels wide.
pub fn Rows.row(self, buffer: [Pixel], row: Size, width: Size) -> [Pixel] {
  proved require @start + row * @stride + width <= buffer.size

  buffer[@start + row * @stride..][..width]
}

pub fn Update.rows(self) -> Rows? {
  if @paint is :block(rows) { rows } else { none }
}

pub fn Update.wire_size(self) -> Size {
  if @paint is :block(_) { wire.size_with_pixels(@area) } else { wire.header_size }
}

pub fn Update.header(self) -> Header {
  Header {
    area: @area,
    kind: match @paint {
      :fill(color) => :fill(color)
      :block(_) => :block
      :copy_from(corner) => :copy_from(corner)
    },
  }
}

// Returns the part of the screen that a copy reads.
pub fn Update.source(self) -> Area? {
  if @paint is :copy_from(corner) { @area.moved_to(corner) } else { none }
}

// Returns what a copy reads in order to draw on an area.
pub fn Update.source_for(self, area: Area) -> Area? {
  :copy_from(from) = @paint else return none
  (try area.overlap_with(@area)).shifted(@area.corner(), from)
}

// Returns where a copy draws what it reads from an area.
pub fn Update.target_for(self, area: Area) -> Area? {
  source = try @source()
  (try area.overlap_with(source)).shifted(source.corner(), @area.corner())
}

pub fn Update.reads(self, area: Area) -> Bool {
  @source() is some(source) and source.overlaps(area)
}

// A scroll is a copy that overlaps its own source.
pub fn Update.is_scroll(self) -> Bool {
  claim result == (@source() is some(source) and source.overlaps(@area))

  @reads(@area)
}

pub fn Update.touches(self, area: Area) -> Bool { @area.overlaps(area) or @reads(area) }

// Whether the picture may depend on which of the two is drawn first.
pub fn Update.conflicts(self, other: Update) -> Bool {
  @area.overlaps(other.area) or @reads(other.area) or other.reads(@area)
}

// Returns the slices that, in this order, draw all that this update does outside a hole. No pixels
// are moved, since a block's slices share its rows.
pub fn Update.without(self, hole: Area, is_remnant: Bool = false) -> [Update?; 4] {
  proved require @rows_end() <= 1 << 56

  claim is_cut(result, self, hole)
  claim pixel_bytes_of(present(result)) <= pixel_bytes_of([self])
  claim every slice in result {
    if slice is some(part) { part.is_part_of(self) and not part.area.overlaps(hole) }
  }

  claim if @paint is :block(_) {
    every at in 0..4 {
      result[at]?.area == @area.without(hole)[at]
        and if result[at] is some(part) {
          part.paint is :block(rows) and rows.is_remnant == is_remnant
        }
    }
  }

  // No slice reads what an earlier one has drawn.
  claim every later in 1..4 {
    every earlier in 0..later {
      not (result[later] is some(reader)
        and result[earlier] is some(writer)
        and reader.reads(writer.area))
    }
  }

  var areas = @area.without(hole)

  // A copy may overlap its own source, as in a scroll. Starting from the side that it moves toward
  // keeps one slice from overwriting what the next has to read.
  if @paint is :copy_from(from) {
    if from.y < @area.top { areas.swap(0, 3) }
    if from.x < @area.left { areas.swap(1, 2) }
  }

  slices = [
    @slice(areas[0], is_remnant),
    @slice(areas[1], is_remnant),
    @slice(areas[2], is_remnant),
    @slice(areas[3], is_remnant),
  ]

  proof pixel_bytes_add_up(slices)
  slices
}

fn Update.slice(self, area: Area?, is_remnant: Bool) -> Update? {
  require if area is some(inner) { @area.contains(inner) }
  proved require @rows_end() <= 1 << 56

  claim (result is none) == (area is none)
  claim if result is some(part) and @paint is :block(_) {
    part.paint is :block(rows) and rows.is_remnant == is_remnant
  }

  claim pixel_bytes_in(result) == if @paint is :block(_) { 4 * pixels_in(area) } else { 0 }
  claim if result is some(part) { part.is_part_of(self) }
  claim if result is some(part) {
    area == part.area and every x: Int {
      every y: Int {
        if part.area.has(x, y) { origin(part, x, y) == origin(self, x, y) }
      }
    }
  }

  @part(try area, is_remnant)
}

// Returns an update that draws what this one does on part of its area.
pub fn Update.part(self, area: Area, is_remnant: Bool = false) -> Update {
  proved require @area.contains(area) and @rows_end() <= 1 << 56

  claim result.area == area and result.is_part_of(self)
  claim every x: Int {
    every y: Int {
      if area.has(x, y) { origin(result, x, y) == origin(self, x, y) }
    }
  }

  across = area.left - @area.left
  down = area.top - @area.top
  paint: Paint = match @paint {
    :fill(color) => :fill(color)
    :block(rows) => {
      :block(Rows { ..rows, start: rows.start + Int(down) * rows.stride + across, is_remnant })
    }
    :copy_from(from) => :copy_from(Corner { x: from.x + across, y: from.y + down })
  }

  Update { area, paint, serial: @serial }
}

// Where a pixel's color comes from: a fill, a place in the pool, or the screen as it was before.
pub spec type Origin = color(Int) | stored(Int) | before(Int, Int)

// Says what drawing an update does to one pixel.
pub spec fn origin(update: Update, x: Int, y: Int) -> Origin {
  if not update.area.has(x, y) { return :before(x, y) }
  across = x - update.area.left
  down = y - update.area.top
  match update.paint {
    :fill(color) => :color(color)
    :block(rows) => :stored(rows.start + down * rows.stride + across)
    :copy_from(from) => :before(from.x + across, from.y + down)
  }
}

// Replaces a place in a buffer by the color that's there.
pub spec fn Origin.resolved(self, buffer: [Pixel]) -> Origin {
  if self is :stored(index) { :color(pixel_at(buffer, index)) } else { self }
}

// Two updates are the same, apart from where a block's rows are kept.
pub spec fn draw_alike(a: Update, a_buffer: [Pixel], b: Update, b_buffer: [Pixel]) -> Bool {
  a.header() == b.header() and every x: Int {
    every y: Int {
      origin(a, x, y).resolved(a_buffer) == origin(b, x, y).resolved(b_buffer)
    }
  }
}

// The slices draw just what the update does outside the hole, and nothing inside it.
pub spec fn is_cut(slices: [Update?; 4], update: Update, hole: Area) -> Bool {
  every x: Int {
    every y: Int {
      origin_after(slices, x, y)
        == if hole.has(x, y) { Origin.before(x, y) } else { origin(update, x, y) }
    }
  }
}

// Says what drawing the slices in order does to one pixel. It follows a copy back from the last.
pub spec fn origin_after(slices: [Update?; 4], x: Int, y: Int) -> Origin {
  look_behind(
    slices[0],
    look_behind(slices[1], look_behind(slices[2], look_behind(slices[3], :before(x, y)))),
  )
}

spec fn look_behind(slice: Update?, so_far: Origin) -> Origin {
  if slice is some(update) and so_far is :before(x, y) { origin(update, x, y) } else { so_far }
}

pub spec fn wire_size_of(updates: [Update]) -> Int { updates.sum(update => update.wire_size()) }

pub spec fn pixel_bytes_of(updates: [Update]) -> Int {
  wire_size_of(updates) - wire.header_size * updates.size
}

spec fn pixel_bytes_in(slice: Update?) -> Int {
  if slice is some(update) { update.wire_size() - wire.header_size } else { 0 }
}

proof fn pixel_bytes_add_up(slices: [Update?; 4]) {
  claim pixel_bytes_of(present(slices))
    == pixel_bytes_in(slices[0])
      + pixel_bytes_in(slices[1])
      + pixel_bytes_in(slices[2])
      + pixel_bytes_in(slices[3])

  unfold present(slices) 5
}

pub spec fn present(slices: [Update?]) -> [Update] {
  claim result.size == slices.count(slice => slice is not none)

  last = slices.last() else return []
  present(slices[..slices.size - 1]) + if last is some(slice) { [slice] } else { [] }
}

// A part draws, reads and stores nothing that the whole doesn't.
pub spec fn Update.is_part_of(self, whole: Update) -> Bool {
  whole.area.contains(@area)
    and @rows_end() <= whole.rows_end()
    and if @source() is some(source) { whole.source() is some(all) and all.contains(source) }
}

// No update reads what an earlier one has drawn.
pub spec fn are_independent(updates: [Update], from: Int, to: Int) -> Bool {
  0 <= from and to <= updates.size and every later in from..to {
    every earlier in from..later { not updates[later].reads(updates[earlier].area) }
  }
}

// Whether an update paints over a pixel without reading it, so that its color doesn't matter.
pub spec fn Update.hides(self, x: Int, y: Int) -> Bool {
  @area.has(x, y) and not (@source() is some(source) and source.has(x, y))
}

pub spec fn Update.touches_pixel(self, x: Int, y: Int) -> Bool {
  @area.has(x, y) or (@source() is some(source) and source.has(x, y))
}

// Where a block keeps the pixel that it draws at a point.
pub spec fn Rows.index_of(self, area: Area, x: Int, y: Int) -> Int {
  @start + (y - area.top) * @stride + (x - area.left)
}

// The index that follows a block's last pixel.
pub spec fn Rows.end(self, area: Area) -> Int {
  @start + (area.height() - 1) * @stride + area.width()
}

pub spec fn Update.rows_end(self) -> Int {
  if @paint is :block(rows) { rows.end(@area) } else { 0 }
}

pub spec fn Update.is_on(self, screen: Area) -> Bool {
  screen.contains(@area) and if @source() is some(source) { screen.contains(source) }
}

// A block doesn't depend on what's stored after it.
pub proof fn Update.later_pixels_are_ignored(self, a: [Pixel], b: [Pixel], used: Int) {
  require 0 <= @rows_end() <= used <= min(a.size, b.size) and a[..used] == b[..used]

  claim draw_alike(self, a, self, b)
}
