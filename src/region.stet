// The part of the screen that a new update makes obsolete, as areas that don't overlap.

import ./area { Area }

pub const max_areas = 64

pub type Region { slots: List<Area>, size: Size = 0 } where size <= slots.size

pub fn Region.new() -> Region { Region { slots: List.filled(max_areas, Area.first_pixel()) } }
pub fn Region.areas(self) -> [Area] { @slots[..@size] }
pub fn Region.is_empty(self) -> Bool { @size == 0 }

pub fn Region.reset(edit self, area: Area) {
  @slots[0] = area
  @size = 1
}

// Takes out a hole. If the rest needs more than `max_areas`, some of that is taken out too, which
// is safe because a smaller region only means that less is trimmed.
pub fn Region.remove(edit self, hole: Area) {
  for index in reverse 0..@size {
    area = @slots[index]
    if not area.overlaps(hole) { continue }
    @size -= 1
    @slots[index] = @slots[@size]
    for piece in area.without(hole) {
      if piece is some(rest) and @size < @slots.size {
        @slots[@size] = rest
        @size += 1
      }
    }
  }
}
