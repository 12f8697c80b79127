// A part of the screen that a trim is working on, as areas that don't overlap.

import ./area { Area }

pub const max_areas = 64

pub type Region { slots: List<Area>, size: Size = 0 }
  where size <= slots.size and slots.size == max_areas

pub fn Region.new() -> Region { Region { slots: List.filled(max_areas, Area.first_pixel()) } }
pub fn Region.areas(self) -> [Area] { @slots[..@size] }
pub fn Region.clear(edit self) { @size = 0 }

pub fn Region.reset(edit self, area: Area) {
  claim @areas() == [area]

  @slots[0] = area
  @size = 1
}

// Joins the area to a neighbor if it can, or a long run of scrolls would use up a rectangle each.
pub fn Region.add(edit self, area: Area) {
  claim every x: Int {
    every y: Int {
      if @has(x, y) { (old self).has(x, y) or area.has(x, y) }
    }
  }

  claim every other: Area {
    if (old self).is_inside(other) and other.contains(area) { @is_inside(other) }
  }

  claim if (old self).areas().any(other => other.contains(area)) { @areas() == (old self).areas() }

  if @areas().any(other => other.contains(area)) { return }
  @remove(area)
  for index in 0..@size {
    if @slots[index].joined_to(area) is some(joined) {
      @slots[index] = joined
      return
    }
  }

  @keep(area)
}

// Takes out a hole. If the rest needs more than `max_areas`, the smallest are taken out too, which
// is safe because a smaller region only means that less is trimmed.
pub fn Region.remove(edit self, hole: Area) {
  claim @avoids(hole)
  claim if (old self).avoids(hole) { @areas() == (old self).areas() }
  claim every x: Int {
    every y: Int {
      if @has(x, y) { (old self).has(x, y) }
    }
  }

  claim every other: Area {
    if (old self).is_inside(other) { @is_inside(other) }
  }

  for index in reverse 0..@size {
    invariant index <= @size

    // The region only ever shrinks.
    invariant every x: Int {
      every y: Int {
        if @has(x, y) { (old self).has(x, y) }
      }
    }

    area = @slots[index]
    if not area.overlaps(hole) { continue }
    @size -= 1
    @slots[index] = @slots[@size]
    for slice in area.without(hole) {
      if slice is some(rest) { @keep(rest) }
    }
  }
}

// Replaces the areas by one, if together they make a rectangle.
pub fn Region.join_all(edit self) {
  claim every x: Int {
    every y: Int {
      if @has(x, y) { (old self).has(x, y) }
    }
  }

  if @size < 2 { return }
  var all = @slots[0]
  for area in @areas() { all = all.around(area) }
  if @covers(all) { @reset(all) }
}

// Crosses an area in bands, each of which ends where the first of its areas does.
fn Region.covers(self, whole: Area) -> Bool {
  claim if result {
    every x: Int {
      every y: Int {
        if whole.has(x, y) { @has(x, y) }
      }
    }
  }

  var left = whole.left, top = whole.top, bottom = whole.bottom
  while top < whole.bottom {
    invariant whole.left <= left < whole.right and top <= bottom <= whole.bottom
    invariant top < bottom or top == whole.bottom
    invariant every x: Int {
      every y: Int {
        if whole.has(x, y) and (y < top or (y < bottom and x < left)) { @has(x, y) }
      }
    }

    decreases (Int(whole.bottom) - top) * 0x10000 - left + 0xffff

    next = @areas()
        .first_where(area => area.left <= left < area.right and area.top <= top < area.bottom)
      else return false
    (left, bottom) = (next.right, min(bottom, next.bottom))
    if left >= whole.right { (left, top, bottom) = (whole.left, bottom, whole.bottom) }
  }

  true
}

// A region that's full gives up its smallest area, which may be this one.
fn Region.keep(edit self, area: Area) {
  if @size < @slots.size {
    @slots[@size] = area
    @size += 1
  } else if @slots.find_min_by(other => other.pixel_count()) is some(smallest)
      and @slots[smallest].pixel_count() < area.pixel_count() {
    @slots[smallest] = area
  }
}

pub spec fn Region.has(self, x: Int, y: Int) -> Bool {
  any area in @areas() { area.has(x, y) }
}

pub spec fn Region.avoids(self, other: Area) -> Bool {
  every area in @areas() { not area.overlaps(other) }
}

pub spec fn Region.is_inside(self, other: Area) -> Bool {
  every area in @areas() { other.contains(area) }
}
