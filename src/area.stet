// Rectangles of pixels. The origin is the screen's top left corner, and y grows downward.

pub data Point { x: Int, y: Int }

// A rectangle as a caller gives it, which may be empty or off the screen.
pub data Rect { x: Int, y: Int, width: Int, height: Int }

// A rectangle that has at least one pixel. It stops just short of `right` and `bottom`.
pub data Area { left: u16, top: u16, right: u16, bottom: u16 } where left < right and top < bottom

// The top left corner of an Area.
pub data Corner { x: u16, y: u16 }

// Returns none if the edges have no pixel between them, or are outside any screen.
pub fn Area.between(left: Int, top: Int, right: Int, bottom: Int) -> Area? {
  if not (0 <= left < right <= 0xffff and 0 <= top < bottom <= 0xffff) { return none }
  Area { left: u16(left), top: u16(top), right: u16(right), bottom: u16(bottom) }
}

// Any area will do to fill a slot that isn't in use.
pub fn Area.first_pixel() -> Area { Area { left: 0, top: 0, right: 1, bottom: 1 } }

pub fn Area.width(self) -> Size { Int(@right) - @left }
pub fn Area.height(self) -> Size { Int(@bottom) - @top }
pub fn Area.pixel_count(self) -> Size { @width() * @height() }
pub fn Area.corner(self) -> Corner { Corner { x: @left, y: @top } }

pub fn Area.contains(self, other: Area) -> Bool {
  @left <= other.left and other.right <= @right and @top <= other.top and other.bottom <= @bottom
}

// Returns an area of the same size at another corner, or none if that's outside any screen.
pub fn Area.moved_to(self, corner: Corner) -> Area? {
  Area.between(corner.x, corner.y, corner.x + @width(), corner.y + @height())
}

pub fn Area.overlaps(self, other: Area) -> Bool {
  @left < other.right and other.left < @right and @top < other.bottom and other.top < @bottom
}

// Returns none if the two don't overlap.
pub fn Area.overlap_with(self, other: Area) -> Area? {
  Area.between(
    max(@left, other.left),
    max(@top, other.top),
    min(@right, other.right),
    min(@bottom, other.bottom),
  )
}

// Returns the smallest area that contains this one, and the other if there is one.
pub fn Area.around(self, other: Area?) -> Area {
  second = other else return self
  Area {
    left: min(@left, second.left),
    top: min(@top, second.top),
    right: max(@right, second.right),
    bottom: max(@bottom, second.bottom),
  }
}

// Moves an area as far as it is from one corner to another. Returns none if that's outside any
// screen.
pub fn Area.shifted(self, from: Corner, to: Corner) -> Area? {
  across = Int(to.x) - from.x
  down = Int(to.y) - from.y
  Area.between(@left + across, @top + down, @right + across, @bottom + down)
}

// Returns the two as one area, or none unless they share a whole side.
pub fn Area.joined_to(self, other: Area) -> Area? {
  is_stacked =
    @left == other.left and @right == other.right and (@bottom == other.top or other.bottom == @top)
  is_beside =
    @top == other.top and @bottom == other.bottom and (@right == other.left or other.right == @left)
  if is_stacked or is_beside { @around(other) } else { none }
}

// Returns what's outside a hole: the whole rows above it, the parts to its left and to its right,
// and the whole rows below it.
pub fn Area.without(self, hole: Area) -> [Area?; 4] {
  // Each pixel that's outside the hole is in exactly one slice, and no other pixel is in any.
  claim every x: Int {
    every y: Int {
      times_in(result[0], x, y)
          + times_in(result[1], x, y)
          + times_in(result[2], x, y)
          + times_in(result[3], x, y)
        == if @has(x, y) and not hole.has(x, y) { 1 } else { 0 }
    }
  }

  claim every slice in result {
    if slice is some(area) { @contains(area) and not area.overlaps(hole) }
  }

  claim pixels_in(result[0]) + pixels_in(result[1]) + pixels_in(result[2]) + pixels_in(result[3])
    <= @pixel_count()

  top = max(@top, hole.top)
  bottom = min(@bottom, hole.bottom)
  slices = [
    Area.between(@left, @top, @right, min(hole.top, @bottom)),
    Area.between(@left, top, min(hole.left, @right), bottom),
    Area.between(max(hole.right, @left), top, @right, bottom),
    Area.between(@left, max(hole.bottom, @top), @right, @bottom),
  ]

  proof {
    above = max(min(hole.top, @bottom) - @top, 0)
    beside = max(bottom - top, 0)
    below = max(@bottom - max(hole.bottom, @top), 0)
    to_left = max(min(hole.left, @right) - @left, 0)
    to_right = max(@right - max(hole.right, @left), 0)
    prove pixels_in(slices[0]) == @width() * above and pixels_in(slices[3]) == @width() * below
    prove pixels_in(slices[1]) == to_left * beside and pixels_in(slices[2]) == to_right * beside
    mul_monotonic(to_left + to_right, @width(), beside)
    mul_monotonic(above + beside + below, @height(), @width())
  }

  slices
}

pub spec fn Area.has(self, x: Int, y: Int) -> Bool { @left <= x < @right and @top <= y < @bottom }

// A pixel's position among the area's, counted row by row.
pub spec fn Area.index_of(self, x: Int, y: Int) -> Int { (y - @top) * @width() + (x - @left) }

spec fn times_in(slice: Area?, x: Int, y: Int) -> Int {
  if slice is some(area) and area.has(x, y) { 1 } else { 0 }
}

pub spec fn pixels_in(slice: Area?) -> Int {
  if slice is some(area) { area.pixel_count() } else { 0 }
}
